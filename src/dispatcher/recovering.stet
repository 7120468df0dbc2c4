// Resends what a subscription lost, in one change.
part of dispatcher

// It's this subscription's, was abandoned at or after that time, and is still wanted.
spec fn is_lost(saved: Ledger, key: Key, wanted: Subscription, since: Moment?) -> Bool {
  saved.deliveries.get(key) is some(delivery)
    and delivery.status is :abandoned(_)
    and delivery.since >= (since else delivery.since)
    and key.subscription == wanted.id
    and saved.events.get(key.event) is some(accepted)
    and accepted.event.account == wanted.account
    and wanted.wants(accepted.event)
}

fn Dispatcher.recover(edit self, owner: Owner, since: Moment?, now: Moment) -> Answer {
  claim (result is :accepted(_))
    == ((old @ledger).subscriptions.find(owner.account, owner.id) is not none)
  claim if result is not :accepted(_) { identical(self, old self) }
  claim @unsaved.size <= old @unsaved.size + 1  // So a kill can't leave it half done.
  claim @ledger.matched == old @ledger.matched and keeps_holds(old @ledger, @ledger)
  claim every url: Text {
    ledger.keeps_post_and_pace(old @ledger.endpoints, @ledger.endpoints, url)
  }

  // All that it lost is resent to its present address, and no other delivery is touched.
  claim if (old @ledger).subscriptions.find(owner.account, owner.id) is some(found) {
    every key, was in old @ledger.deliveries {
      if is_lost(old @ledger, key, found, since) {
        @ledger.deliveries.get(key) is some(again) and is_resent(was, again, found.url, now)
      } else {
        @ledger.deliveries.get(key) == was
      }
    }
  }

  subscription = @ledger.subscriptions.find(owner.account, owner.id)
    else return protocol.refusal(no_subscription)
  url = copy subscription.url
  keys = lost_by(subscription, since, @ledger)
  deliveries = keys.size
  if deliveries > 0 {
    @change(:recovered(keys, url, now))
    @update_turn(url, now)
  }

  :accepted(protocol.Matched { deliveries })
}

// Returns the abandoned deliveries that it still wants, oldest event first.
fn lost_by(subscription: Subscription, since: Moment?, saved: Ledger) -> List<Key> {
  claim every key: Key {
    (result.count_of(key) > 0) == is_lost(saved, key, subscription, since)
  }

  var keys = List<Key>()
  for key, delivery in saved.deliveries {
    invariant every other: Key {
      (keys.count_of(other) > 0)
        == (not _rest.has(other) and is_lost(saved, other, subscription, since))
    }

    if delivery.status is not :abandoned(_) or key.subscription != subscription.id { continue }
    if since is some(earliest) and delivery.since < earliest { continue }
    if subscription.wants(saved.events[key.event].event) { keys.push(key) }
  }

  keys.sort_by_int(key => arrival(key, saved.events))
  keys
}
