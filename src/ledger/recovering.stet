// Makes deliveries that have ended pending again, by a resend or a recover.
part of ledger

// It has its record and its attempts still, and is pending afresh.
pub spec fn is_resent(before: Delivery, after: Delivery, url: Str, now: Moment) -> Bool {
  after.status is :pending
    and after.url == url
    and after.since == now
    and after.failures == 0
    and after.resends == before.resends + 1
    and after.attempts == before.attempts
}

// The delivery keeps its record, so it's still counted once, and joins the end of the backlog.
fn Ledger.resend(edit self, key: Key, url: Str, now: Moment) {
  claim @matched == old @matched
  claim succeeds == ((old @deliveries).get(key) is some(found) and found.status is not :pending)

  edit delivery = @deliveries.get(key) else fail Impossible {}
  if delivery.status is :pending { fail Impossible {} }

  delivery.revise(:resent(url, now))
  endpoint_for(edit @endpoints, url, edit @last_number, now).add(key)
}

pub spec fn Ledger.is_first_tried(self, url: Str) -> Bool {
  @endpoints.get(url) is some(endpoint) and endpoint.is_first_tried(@deliveries)
}

pub spec fn Ledger.after_recover(self, keys: [Key], url: Str) -> [Key] {
  merged_behind(backlog_at(@endpoints, url), @is_first_tried(url), keys, @events)
}

pub spec fn are_resent(
  before: Map<Key, Delivery>,
  after: Map<Key, Delivery>,
  keys: [Key],
  url: Str,
  now: Moment,
) -> Bool {
  every key: Key {
    if keys.count_of(key) > 0 {
      before.get(key) is some(was)
        and after.get(key) is some(again)
        and is_resent(was, again, url, now)
    } else {
      after.get(key) == before.get(key)
    }
  }
}

// Resends abandoned deliveries, which are given in the order in which their events were accepted.
fn Ledger.recover(edit self, keys: [Key], url: Str, now: Moment) {
  claim if fails { identical(self, old self) } else { is_in_order(keys, @events) }
  claim if succeeds {
    every address: Text {
      backlog_at(@endpoints, address)
        == if address == url {
          (old self).after_recover(keys, url)
        } else {
          backlog_at(old @endpoints, address)
        }
    }
  }

  claim if succeeds { are_resent(old @deliveries, @deliveries, keys, url, now) }
  claim every address: Text { keeps_post_and_pace(old @endpoints, @endpoints, address) }
  claim keeps_all_but_deliveries_and_endpoints(old self, self)

  if not @can_recover(keys) { fail Impossible {} }

  edit endpoint = endpoint_for(edit @endpoints, url, edit @last_number, now)
  endpoint.merge(keys, endpoint.is_first_tried(@deliveries), @events)
  revise_all(edit @deliveries, keys, :resent(url, now))
}

fn Ledger.can_recover(self, keys: [Key]) -> Bool {
  claim if result { is_in_order(keys, @events) }
  claim if result {
    every key: Key {
      keys.count_of(key) <= Int(@deliveries.get(key)?.status is some(:abandoned(_)))
    }
  }

  for at, key in keys {
    invariant is_in_order(keys[..at], @events)
    invariant every other: Key {
      keys[..at].count_of(other) <= Int(
        @deliveries.get(other)?.status is some(:abandoned(_))
          and at > 0
          and rank(other, @events) <= rank(keys[at - 1], @events)
      )
    }

    if @deliveries.get(key)?.status is not some(:abandoned(_)) { return false }
    if at > 0 and arrival(keys[at - 1], @events) >= arrival(key, @events) { return false }
  }

  true
}

// What was waiting keeps its order, and a first delivery that has been tried stays first. If the
// backlog was in its events' order, apart from that one, it still is.
pub proof fn a_recover_keeps_order(saved: Ledger, keys: [Key], url: Str) {
  require is_in_order(keys, saved.events)
  require every key in keys { saved.deliveries.get(key)?.status is some(:abandoned(_)) }

  spec before = backlog_at(saved.endpoints, url)
  spec after = saved.after_recover(keys, url)
  spec kept = Int(saved.is_first_tried(url))
  claim after.filter(key => is_pending_at(saved.deliveries, key, url)) == before
  claim after[..kept] == before[..kept]
  claim if is_in_order(before[kept..], saved.events) { is_in_order(after[kept..], saved.events) }

  prove every key in before { before.count_of(key) > 0 }
  merging.others_keep_order(
    before[kept..],
    keys,
    saved.events,
    key => is_pending_at(saved.deliveries, key, url),
  )
  if is_in_order(before[kept..], saved.events) {
    merging.order_is_kept(before[kept..], keys, saved.events)
  }
}
