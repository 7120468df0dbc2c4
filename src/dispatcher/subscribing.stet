// Subscribes and unsubscribes. A subscription's backlog and its hold follow it.
part of dispatcher

fn Dispatcher.has_pending_at(self, url: Str, owner: Owner) -> Bool {
  claim result or every key: Key {
    not is_pending_at(@ledger.deliveries, key, url) or not belongs_to(key, owner, @ledger.events)
  }

  @ledger.endpoints.get(url) is some(endpoint)
    and endpoint.backlog.any(key => belongs_to(key, owner, @ledger.events))
}

// It's this subscription's, and is pending at its address, but isn't being posted.
spec fn waits_for(saved: Ledger, key: Key, owner: Owner) -> Bool {
  saved.subscriptions.find(owner.account, owner.id) is some(found)
    and is_pending_at(saved.deliveries, key, found.url)
    and key.subscription == owner.id
    and saved.events.get(key.event)?.event.account == owner.account
    and saved.endpoints.get(found.url)?.in_flight?.key != key
}

fn Dispatcher.subscribe(edit self, subscription: Subscription, now: Moment) -> Answer {
  // It's refused just if another account subscribes that address, or has a post in flight there.
  claim (result is not :done)
    == old (is_subscribed_by_another(@ledger, subscription)
      or is_posted_to_for_another(@ledger, subscription))
  claim if result is not :done { identical(self, old self) }
  claim if result is :done {
    @ledger.subscriptions.find(subscription.account, subscription.id) == subscription
  }

  // What waited for it at another address is now at this one, and no other delivery is touched.
  claim if result is :done {
    every key, was in old @ledger.deliveries {
      if was.url != subscription.url and waits_for(old @ledger, key, subscription.owner()) {
        @ledger.deliveries.get(key) == Delivery { ..was, url: subscription.url, failures: 0 }
      } else {
        @ledger.deliveries.get(key) == was
      }
    }
  }

  claim keeps_holds(old @ledger, @ledger)

  if @is_used_by_another(subscription.url, subscription.account) {
    return protocol.refusal(address_in_use)
  }

  owner = subscription.owner()
  earlier = @address_of(owner)
  @change(:subscribed(subscription))
  if earlier is some(from) and from != subscription.url {
    if @has_pending_at(from, owner) { @move_backlog(owner, from, subscription.url, now) }
    if @ledger.holds.has(from, owner) {
      @end_hold(owner, from, now)
      @begin_hold(owner, subscription.url, now)
    }
  }

  :done
}

fn Dispatcher.move_backlog(edit self, owner: Owner, from: Str, to: Str, now: Moment) {
  claim identical(@ledger.subscriptions, old @ledger.subscriptions)
  claim identical(@ledger.holds, old @ledger.holds)
  claim every key, was in old @ledger.deliveries {
    if is_pending_at(old @ledger.deliveries, key, from)
        and (old @ledger).is_leaving(:all_of(owner), from, key) {
      @ledger.deliveries.get(key) == Delivery { ..was, url: to, failures: 0 }
    } else {
      @ledger.deliveries.get(key) == was
    }
  }

  // A post that was in flight at an unsubscribe is still abandoned.
  if @poster_at(from) == owner and not @ledger.left_posts.has(owner) {
    @change(:left_post(owner, :move))
  }

  @change(:moved(Move { batch: :all_of(owner), from, to }, now))
  @update_turn(from, now)
  @update_turn(to, now)
}

fn Dispatcher.unsubscribe(edit self, owner: Owner, now: Moment) {
  claim @ledger.subscriptions.find(owner.account, owner.id) is none

  // What waited for it is abandoned, and no other delivery is touched.
  claim every key, was in old @ledger.deliveries {
    if waits_for(old @ledger, key, owner) {
      @ledger.deliveries.get(key)
        == Delivery { ..was, status: :abandoned(:unsubscribed), since: now }
    } else {
      @ledger.deliveries.get(key) == was
    }
  }

  claim every other: Owner {
    other == owner or not is_on_hold(old @ledger, other) or is_on_hold(@ledger, other)
  }

  url = @address_of(owner) else return
  @change(:unsubscribed(owner.account, owner.id))
  @end_hold(owner, url, now)
  if @poster_at(url) == owner or @ledger.left_posts.has(owner) {
    @change(:left_post(owner, :abandon))
  }

  if not @has_pending_at(url, owner) { return }
  @change(:abandoned(owner, url, now))
  @update_turn(url, now)
}
