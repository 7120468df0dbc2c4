// Changes the records of deliveries, for the parts on moving and recovering.
part of ledger

// What a move, an unsubscribe or a resend does to a delivery's record.
type Revision = moved(to: Str) | unsubscribed(at: Moment) | resent(to: Str, at: Moment)

spec fn is_revised(before: Delivery, after: Delivery, revision: Revision) -> Bool {
  match revision {
    :moved(url) => after == Delivery { ..before, url, failures: 0 }
    :unsubscribed(since) => after == Delivery { ..before, status: :abandoned(:unsubscribed), since }
    :resent(url, now) => is_resent(before, after, url, now)
  }
}

fn Delivery.revise(edit self, revision: Revision) {
  match revision {
    :moved(url) => (@url, @failures) = (url, 0)
    :unsubscribed(now) => (@status, @since) = (:abandoned(:unsubscribed), now)
    :resent(url, now) => {
      (@url, @status, @since, @failures) = (url, :pending, now, 0)
      @resends += 1
    }
  }
}

// Only a delivery that has ended can be resent, and only a pending one can be moved or given up.
spec fn Revision.fits(self, delivery: Delivery) -> Bool {
  (delivery.status is :pending) == (self is not :resent(_, _))
}

// How many more are pending once this many have been revised.
spec fn Revision.pending_added(self, count: Int) -> Int {
  match self {
    :moved(_) => 0
    :unsubscribed(_) => -count
    :resent(_, _) => count
  }
}

spec fn pending_count(deliveries: Map<Key, Delivery>) -> Int {
  deliveries.values().count(delivery => delivery.status is :pending)
}

spec fn are_revised(
  before: Map<Key, Delivery>,
  after: Map<Key, Delivery>,
  keys: [Key],
  revision: Revision,
) -> Bool {
  after.keys() == before.keys()
    and pending_count(after) == pending_count(before) + revision.pending_added(keys.size)
    and every key: Key {
      if keys.count_of(key) > 0 {
        before.get(key) is some(was)
          and after.get(key) is some(revised)
          and is_revised(was, revised, revision)
      } else {
        after.get(key) == before.get(key)
      }
    }
}

// Revises each of these deliveries once, and leaves their backlogs to the caller.
fn revise_all(edit deliveries: Map<Key, Delivery>, keys: [Key], revision: Revision) {
  proved require every key: Key {
    keys.count_of(key) <= Int(deliveries.get(key) is some(delivery) and revision.fits(delivery))
  }

  claim are_revised(old deliveries, deliveries, keys, revision)

  for at, key in keys {
    invariant are_revised(old deliveries, deliveries, keys[..at], revision)

    prove keys.count_of(key) > keys[..at].count_of(key)
    deliveries[key].revise(revision)
  }
}
