// Holds and releases.
part of dispatcher

// The endpoint at this subscription's present address is held on its behalf.
pub spec fn is_on_hold(saved: Ledger, owner: Owner) -> Bool {
  saved.subscriptions.find(owner.account, owner.id) is some(found)
    and saved.holds.has(found.url, owner)
}

pub spec fn keeps_holds(before: Ledger, after: Ledger) -> Bool {
  every owner: Owner { not is_on_hold(before, owner) or is_on_hold(after, owner) }
}

fn Dispatcher.hold(edit self, owner: Owner, now: Moment) -> Answer {
  claim (result is :done)
    == old (@ledger.subscriptions.find(owner.account, owner.id) is some(found)
      and not is_subscribed_by_another(@ledger, found)
      and not is_posted_to_for_another(@ledger, found))
  claim every other: Owner {
    is_on_hold(@ledger, other)
      == ((other == owner and result is :done) or is_on_hold(old @ledger, other))
  }

  url = @address_of(owner) else return protocol.refusal(no_subscription)
  if @is_used_by_another(url, owner.account) { return protocol.refusal(address_in_use) }
  @begin_hold(owner, url, now)
  :done
}

fn Dispatcher.release(edit self, owner: Owner, now: Moment) -> Answer {
  claim (result is :done) == ((old @ledger).subscriptions.find(owner.account, owner.id) is not none)
  claim every other: Owner {
    is_on_hold(@ledger, other) == (other != owner and is_on_hold(old @ledger, other))
  }

  url = @address_of(owner) else return protocol.refusal(no_subscription)
  @end_hold(owner, url, now)
  :done
}

spec fn keeps_subscriptions_history_and_posts(before: Ledger, after: Ledger) -> Bool {
  identical(after.subscriptions, before.subscriptions)
    and identical(after.events, before.events)
    and identical(after.deliveries, before.deliveries)
    and every url: Text {
      after.endpoints.get(url)?.in_flight == before.endpoints.get(url)?.in_flight
    }
}

fn Dispatcher.begin_hold(edit self, owner: Owner, url: Str, now: Moment) {
  claim keeps_subscriptions_history_and_posts(old @ledger, @ledger)
  claim every address: Text, other: Owner {
    @ledger.holds.has(address, other)
      == ((old @ledger.holds).has(address, other) or (address == url and other == owner))
  }

  if @ledger.holds.has(url, owner) { return }
  @change(:held(owner, url, now))
  @update_turn(url, now)
}

fn Dispatcher.end_hold(edit self, owner: Owner, url: Str, now: Moment) {
  claim keeps_subscriptions_history_and_posts(old @ledger, @ledger)
  claim every address: Text, other: Owner {
    @ledger.holds.has(address, other)
      == ((old @ledger.holds).has(address, other) and (address != url or other != owner))
  }

  if not @ledger.holds.has(url, owner) { return }
  @change(:released(owner, url, now))
  @update_turn(url, now)
}
