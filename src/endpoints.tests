import ./samples { start }

fn endpoint_with(events: [Str]) -> Endpoint {
  var endpoint = Endpoint.new(start, 1)
  for event in events { endpoint.add(Key { event, subscription: "s" }) }
  endpoint
}

test "a delivery is posted again until it's removed, and only then the next" {
  var endpoint = endpoint_with(["a", "b"])
  for _ in 0..2 {
    expect endpoint.start(start) and endpoint.in_flight?.key.event == "a"
    expect not endpoint.start(start + 1h)
    endpoint.finish(Pace { next_at: start })
  }

  endpoint.remove_first()
  expect endpoint.start(start) and endpoint.in_flight?.key.event == "b"
}

test "nothing is posted before the wait is over" {
  var endpoint = endpoint_with(["a"])
  expect endpoint.start(start)
  endpoint.finish(Pace { next_at: start + 1m, is_paused: true })
  expect endpoint.due_at() == start + 1m
  expect not endpoint.start(start + 59s) and endpoint.start(start + 1m)
}

test "an endpoint with no backlog is never due" {
  var endpoint = endpoint_with([])
  expect endpoint.due_at() is none and not endpoint.start(start)
}
