// Adds an event, with a pending delivery for each subscription that wants it.
part of ledger

pub spec fn is_joined_by(event: Str, before: [Key], after: [Key]) -> Bool {
  before.is_prefix_of(after) and every at in before.size..after.size { after[at].event == event }
}

fn Ledger.accept(edit self, event: Event, targets: Map<Text, Text>, now: Moment) {
  claim fails == (old @events).has(event.id)
  claim if succeeds { @matched == old @matched + targets.size }
  claim if succeeds {
    every subscription, url in targets {
      is_pending_at(@deliveries, Key { event: event.id, subscription }, url)
    }
  }

  claim every url: Text {
    is_joined_by(event.id, backlog_at(old @endpoints, url), backlog_at(@endpoints, url))
  }

  claim if succeeds {
    @events[event.id].event == event and every subscription: Text {
      @deliveries.has(Key { event: event.id, subscription }) == targets.has(subscription)
    }
  }

  if @events.has(event.id) { fail Impossible {} }
  @events[event.id] = Accepted { event, at: now, number: count_up(edit @last_number) }
  if targets.is_empty() { @aging.add(:event(event.id), now) }
  for subscription, url in targets {
    invariant every other, address in targets {
      _rest.has(other)
        or is_pending_at(@deliveries, Key { event: event.id, subscription: other }, address)
    }

    invariant every address: Text {
      is_joined_by(event.id, backlog_at(old @endpoints, address), backlog_at(@endpoints, address))
    }

    invariant every other: Text {
      @deliveries.has(Key { event: event.id, subscription: other })
        == (targets.has(other) and not _rest.has(other))
    }

    @add_delivery(Key { event: event.id, subscription }, url, now)
  }
}

fn Ledger.add_delivery(edit self, key: Key, url: Str, now: Moment) {
  require @events.has(key.event) and not @deliveries.has(key)
  claim every address: Text {
    backlog_at(@endpoints, address)
      == backlog_at(old @endpoints, address) + if address == url { [key] } else { [] }
  }

  @deliveries[key] = Delivery { url, since: now, number: count_up(edit @last_number) }
  @events[key.event].deliveries += 1
  endpoint_for(edit @endpoints, url, edit @last_number, now).add(key)
  @matched += 1
}
