// Queues an event for the subscriptions that want it, as it comes or at a resend.
part of dispatcher

// This subscription of the event's own account wants it, at this address.
spec fn is_wanted_at(saved: Ledger, event: Event, subscription: Str, url: Str) -> Bool {
  saved.subscriptions.find(event.account, subscription) is some(found)
    and found.wants(event)
    and found.url == url
}

fn Dispatcher.has_backlog(self, url: Str) -> Bool {
  @ledger.endpoints.get(url) is some(endpoint) and not endpoint.backlog.is_empty()
}

fn Dispatcher.publish(edit self, event: Event, now: Moment) -> Answer {
  claim (result is :accepted(_)) == not (old @ledger.events).has(event.id)
  claim if result is not :accepted(_) { identical(self, old self) }

  // It's kept as it came, and is pending for each subscription that wants it, and for no other.
  claim if result is :accepted(_) { @ledger.events[event.id].event == event }
  claim if result is :accepted(_) {
    every subscription: Text, url: Text {
      is_pending_at(@ledger.deliveries, Key { event: event.id, subscription }, url)
        == is_wanted_at(old @ledger, event, subscription, url)
    }
  }

  if @ledger.events.get(event.id) is some(earlier) {
    if earlier.event == event { return :duplicate }
    return protocol.refusal("another event has that id")
  }

  targets = @ledger.subscriptions.targets(event)
  idle = Set.of(targets.values().filter(url => not @has_backlog(url)))
  @change(:accepted(event, targets, now))
  for url in idle { @update_turn(url, now) }
  :accepted(protocol.Matched { deliveries: targets.size })
}

// It goes to the address that the subscription has now, since a customer may have mended that.
fn Dispatcher.resend(edit self, key: Key, now: Moment) -> Answer {
  // It's done just when the delivery has ended, is in the history and is still wanted.
  claim (result is :done)
    == old (@ledger.deliveries.get(key) is some(ended)
      and ended.status is not :pending
      and @ledger.subscriptions.find(@ledger.events[key.event].event.account, key.subscription)
        is some(found)
      and found.wants(@ledger.events[key.event].event))
  claim if result is not :done { identical(self, old self) }
  claim if result is :done {
    every url: Text {
      is_pending_at(@ledger.deliveries, key, url)
        == is_wanted_at(old @ledger, (old @ledger.events)[key.event].event, key.subscription, url)
    }
  }

  delivery = @ledger.deliveries.get(key) else return protocol.refusal(no_delivery)
  if delivery.status is :pending { return :duplicate }

  targets = @ledger.subscriptions.targets(@ledger.events[key.event].event)
  url = targets.get(key.subscription)
    else return protocol.refusal("that subscription no longer wants the event")
  prove every address: Text {
    is_wanted_at(@ledger, @ledger.events[key.event].event, key.subscription, address)
      == (address == url)
  }

  was_idle = not @has_backlog(url)
  @change(:resent(key, url, now))
  prove is_pending_at(@ledger.deliveries, key, url)
  if was_idle { @update_turn(url, now) }
  :done
}
