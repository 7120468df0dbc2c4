// Reads a snapshot from before numbering. README.md, in this folder, lists the kinds of old folder.
part of ledger

// Nothing in it is numbered or tallied. Its Maps are in the order in which their entries were
// added.
type LedgerV1 {
  subscriptions: Subscriptions = Subscriptions.new(),
  events: Map<Text, Accepted> = Map(),
  deliveries: Map<Key, Delivery> = Map(),
  endpoints: Map<Text, Endpoint> = Map(),
  matched: Size = 0,
  forgotten_delivered: Size = 0,
  forgotten_abandoned: Size = 0,
  forgotten_before: Moment = Moment.epoch(),
  left_posts: Map<Owner, Fate> = Map(),
  holds: Holds = Holds.new(),
}
  claim @matched == @deliveries.size + @forgotten_delivered + @forgotten_abandoned
  claim every key, _ in @deliveries { @events.has(key.event) }
  claim every id, accepted in @events { accepted.event.id == id }
  claim @deliveries.values().count(delivery => delivery.status is :pending)
    == @endpoints.values().sum(endpoint => endpoint.backlog.size)
  claim each_waits_once(@deliveries, @endpoints)
  claim check_backlogs(@deliveries, @endpoints)

pub LedgerV1 is Bytes

fn LedgerV1.upgraded(take self) -> Ledger {
  claim never panics

  var events = take @events, deliveries = take @deliveries, endpoints = take @endpoints
  for at, count in tallies.tally(events, deliveries) {
    edit accepted = events.value_at(at)
    (accepted.number, accepted.deliveries) = (at, count)
  }

  for at in 0..deliveries.size { deliveries.value_at(at).number = at }
  for at in 0..endpoints.size { endpoints.value_at(at).number = at }
  last_number = max(events.size, max(deliveries.size, endpoints.size))
  aging = aging_of(events, deliveries, endpoints)
  Ledger {
    subscriptions: @subscriptions,
    events,
    deliveries,
    endpoints,
    matched: @matched,
    forgotten_delivered: @forgotten_delivered,
    forgotten_abandoned: @forgotten_abandoned,
    forgotten_before: @forgotten_before,
    left_posts: @left_posts,
    holds: @holds,
    last_number,
    aging,
  }
}

fn aging_of(
  events: Map<Text, Accepted>,
  deliveries: Map<Key, Delivery>,
  endpoints: Map<Text, Endpoint>,
) -> Aging {
  var found = Aging.new()
  for id, accepted in events {
    if accepted.deliveries == 0 { found.add(:event(id), accepted.at) }
  }

  for key, delivery in deliveries {
    if delivery.status is not :pending { found.add(:delivery(key), delivery.since) }
  }

  for url, endpoint in endpoints { found.add_if_idle(url, endpoint) }
  found
}
