import ./ledger { Attempt }
import ./pacing { Reply }
import ./samples { start, status }

fn endpoint_with(events: [Str]) -> Endpoint {
  var endpoint = Endpoint.new(start, 1)
  for event in events { endpoint.add(Key { event, subscription: "s" }) }
  endpoint
}

test "a delivery is posted again until it's removed, and only then the next" {
  var endpoint = endpoint_with(["a", "b"])
  for _ in 0..2 {
    expect endpoint.start(start) and endpoint.in_flight?.key.event == "a"
    expect not endpoint.start(start + 1h)
    endpoint.finish(Pace { next_at: start })
  }

  endpoint.remove_first()
  expect endpoint.start(start) and endpoint.in_flight?.key.event == "b"
}

test "nothing is posted before the wait is over" {
  var endpoint = endpoint_with(["a"])
  expect endpoint.start(start)
  endpoint.finish(Pace { next_at: start + 1m, is_paused: true })
  expect endpoint.due_at() == start + 1m
  expect not endpoint.start(start + 59s) and endpoint.start(start + 1m)
}

test "an endpoint with no backlog is never due" {
  var endpoint = endpoint_with([])
  expect endpoint.due_at() is none and not endpoint.start(start)
}

// Returns whether this delivery counts as tried in an earlier release's snapshot, if it's first at
// an endpoint whose last reply set this wait.
fn is_tried_in_old_snapshot(first: Delivery, wait: Duration) -> Bool {
  key = Key { event: "e1", subscription: "s" }
  pace = Pace { decided_at: start, next_at: start + wait }
  Endpoint { backlog: Deque.of([key]), pace }.is_first_tried(Map.of_pairs([(key, first)]))
}

fn answered_with(reply: Reply) -> Delivery {
  Delivery { url: "a", since: start, attempts: [Attempt { at: start, reply }] }
}

test "in an old snapshot, a first delivery has been tried if it failed or was put off there" {
  expect is_tried_in_old_snapshot(Delivery { ..answered_with(status(500)), failures: 1 }, 1s)

  put_off = answered_with(each(status(429), :status(503, 1s), :interrupted))
  expect is_tried_in_old_snapshot(Delivery { ..put_off, resends: each(0, 1) }, 1s)
}

test "in an old snapshot, a first delivery hasn't been tried if it's new, moved or resent" {
  expect not is_tried_in_old_snapshot(Delivery { url: "a", since: start }, 1s)
  expect not is_tried_in_old_snapshot(answered_with(status(500)), 1s)

  put_off = answered_with(status(429))
  expect not is_tried_in_old_snapshot(put_off, 0s)
  expect not is_tried_in_old_snapshot(Delivery { ..put_off, resends: 1, since: start + 1s }, 1s)
}
