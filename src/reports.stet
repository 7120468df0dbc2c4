// What the status and history commands print.
import json { Json }
import ./endpoints { Endpoint, Key }
import ./ledger { Attempt, Delivery, Ledger }
import ./pacing

type State = healthy | retrying | slowed | paused
data EndpointReport { url: Text, state: State, pending: Size, next_post_at: Moment? }

data StatusReport is Json {
  matched: Size,
  delivered: Size,
  abandoned: Size,
  pending: Size,
  endpoints: List<EndpointReport>,
}

fn state_of(endpoint: Endpoint) -> State {
  if endpoint.pace.is_paused { return :paused }
  if endpoint.pace.failures > 0 { return :retrying }
  if endpoint.pace.gap > 0s { :slowed } else { :healthy }
}

pub fn status(saved: Ledger) -> Text {
  counts = saved.counts()
  report = StatusReport {
    matched: saved.matched,
    delivered: counts.delivered,
    abandoned: counts.abandoned,
    pending: counts.pending,
    endpoints: saved.endpoints.map((url, endpoint) => EndpointReport {
      url,
      state: state_of(endpoint),
      pending: endpoint.backlog.size,
      next_post_at: endpoint.due_at(),
    }),
  }

  json.pretty(json.encode(report))
}

data AttemptReport { at: Moment, status: u16? = none, error: Text? = none }

data DeliveryReport is Json {
  event: Text,
  account: Text,
  subscription: Text,
  url: Text,
  status: Text,
  reason: pacing.Reason?,
  since: Moment,
  resends: Size,
  attempts: List<AttemptReport>,
}

// Passes `print` a line for each delivery, oldest first. `account` and `event` narrow them down.
pub fn history<E>(saved: Ledger, account: Text?, event: Text?, print: fn(Str) fails E) {
  for key, delivery in saved.deliveries {
    owner = saved.events[key.event].event.account
    if account is some(wanted) and wanted != owner { continue }
    if event is some(wanted) and wanted != key.event { continue }
    print(json.encode(delivery_report(key, owner, delivery)) + "\n")
  }
}

fn delivery_report(key: Key, account: Str, delivery: Delivery) -> DeliveryReport {
  DeliveryReport {
    event: key.event,
    account,
    subscription: key.subscription,
    url: delivery.url,
    status: match delivery.status {
      :pending => "pending"
      :delivered => "delivered"
      :abandoned(_) => "abandoned"
    },
    reason: if delivery.status is :abandoned(reason) { reason } else { none },
    since: delivery.since,
    resends: delivery.resends,
    attempts: delivery.attempts.map(attempt => attempt_report(attempt)),
  }
}

fn attempt_report(attempt: Attempt) -> AttemptReport {
  match attempt.reply {
    :status(code, _) => AttemptReport { at: attempt.at, status: code }
    :no_answer(reason) => AttemptReport { at: attempt.at, error: reason }
    :interrupted => AttemptReport { at: attempt.at, error: "the worker was interrupted" }
  }
}
