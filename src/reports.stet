// What the status and history commands print.
import cli
import json { Json }
import ./endpoints { Endpoint, Key }
import ./ledger { Attempt, Delivery, Ledger }
import ./pacing

type State = healthy | retrying | slowed | paused | held
data EndpointReport { url: Text, state: State, pending: Size, next_post_at: Moment? = none }

data StatusReport is Json {
  matched: Size,
  delivered: Size,
  abandoned: Size,
  pending: Size,
  endpoints: List<EndpointReport>,
}

fn state_of(endpoint: Endpoint) -> State {
  if endpoint.pace.is_paused { return :paused }
  if endpoint.pace.failures > 0 { return :retrying }
  if endpoint.pace.gap > 0s { :slowed } else { :healthy }
}

fn endpoint_reports(saved: Ledger) -> List<EndpointReport> {
  used = saved.endpoints.keys().sorted_by(url => saved.endpoints[url].number).map(url => {
    endpoint = saved.endpoints[url]
    pending = endpoint.backlog.size
    if saved.holds.is_held(url) { return EndpointReport { url, state: :held, pending } }
    EndpointReport { url, state: state_of(endpoint), pending, next_post_at: endpoint.due_at() }
  })

  unused = saved.holds.urls().filter(url => not saved.endpoints.has(url))
  used + unused.map(url => EndpointReport { url, state: :held, pending: 0 })
}

pub fn status(saved: Ledger) -> Text {
  counts = saved.counts()
  report = StatusReport {
    matched: saved.matched,
    delivered: counts.delivered,
    abandoned: counts.abandoned,
    pending: counts.pending,
    endpoints: endpoint_reports(saved),
  }

  json.pretty(json.encode(report))
}

data AttemptReport { at: Moment, status: u16? = none, error: Text? = none }

data DeliveryReport is Json {
  event: Text,
  account: Text,
  subscription: Text,
  url: Text,
  status: Stage,
  reason: pacing.Reason?,
  since: Moment,
  resends: Size,
  attempts: List<AttemptReport>,
}

pub type Stage = pending | delivered | abandoned

fn stage_of(delivery: Delivery) -> Stage {
  match delivery.status {
    :pending => :pending
    :delivered => :delivered
    :abandoned(_) => :abandoned
  }
}

pub data Filter {
  account: Text? = none,       // only this account's
  event: Text? = none,         // only this event's
  subscription: Text? = none,  // only those of subscriptions with this id
  status: Stage? = none,       // only those with this status
}

pub Filter is cli.Cli { status as "--status" }

// Passes `print` a line for each delivery that fits all of the filter, oldest first.
pub fn history<E>(saved: Ledger, only: Filter, print: fn(Str) fails E) {
  for at in saved.oldest_first() {
    (key, delivery) = (saved.deliveries.key_at(at), saved.deliveries.value_at(at))
    owner = saved.events[key.event].event.account
    if only.account is some(wanted) and wanted != owner { continue }
    if only.event is some(wanted) and wanted != key.event { continue }
    if only.subscription is some(wanted) and wanted != key.subscription { continue }
    if only.status is some(wanted) and wanted != stage_of(delivery) { continue }
    print(json.encode(delivery_report(key, owner, delivery)) + "\n")
  }
}

fn delivery_report(key: Key, account: Str, delivery: Delivery) -> DeliveryReport {
  DeliveryReport {
    event: key.event,
    account,
    subscription: key.subscription,
    url: delivery.url,
    status: stage_of(delivery),
    reason: if delivery.status is :abandoned(reason) { reason } else { none },
    since: delivery.since,
    resends: delivery.resends,
    attempts: delivery.attempts.map(attempt => attempt_report(attempt)),
  }
}

fn attempt_report(attempt: Attempt) -> AttemptReport {
  match attempt.reply {
    :status(code, _) => AttemptReport { at: attempt.at, status: code }
    :no_answer(reason) => AttemptReport { at: attempt.at, error: reason }
    :interrupted => AttemptReport { at: attempt.at, error: "the worker was interrupted" }
  }
}
