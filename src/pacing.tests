import ./samples { policy, start, status }

// Returns the wait that follows each of these replies, when each comes as soon as it can.
fn waits(replies: [Reply]) -> List<Duration> {
  var pace = Pace { next_at: start }, all = List<Duration>()
  for reply in replies {
    now = pace.next_at
    pace = pace.after(reply, policy, now)
    all.push(pace.next_at - now)
  }

  all
}

fn waits_after(codes: [u16]) -> List<Duration> { waits(codes.map(code => status(code))) }

test "a healthy endpoint never waits" { expect waits_after([200, 204, 400, 200]) == [0s; 4] }

test "failures back off, and then pause the endpoint" {
  expect waits_after([500, 404, 302, 503, 500]) == [1s, 2s, 4s, 1m, 1m]
  expect waits([:no_answer("timed out"), :no_answer("timed out")]) == [1s, 2s]
}

test "a success starts the backoff again" {
  expect waits_after([500, 500, 500, 200, 500]) == [1s, 2s, 4s, 0s, 1s]
}

test "a backlog is released gradually after a good probe" {
  expect waits_after([410, 200, 200, 200, 200, 200, 200, 200, 200])
    == [1m, 1s, 500ms, 250ms, 125ms, 62500us, 31250us, 15625us, 0s]
}

test "a probe that's rejected or slowed leaves the endpoint paused" {
  expect waits_after([410, 400, 429, 500]) == [1m; 4]
}

test "a 429 slows the endpoint down, and successes speed it up again" {
  expect waits_after([429, 429, 429, 200, 200]) == [1s, 2s, 4s, 2s, 1s]
  expect waits_after([429; 9]).last() == 1m
}

test "Retry-After is obeyed, even beyond the longest backoff" {
  expect waits([:status(429, 2h), :status(503, 30s), status(200)]) == [2h, 30s, 1s]
}

test "an interrupted post gets its time to end, and isn't a failure" {
  expect waits([:interrupted, status(500)]) == [10s, 1s]
}

test "a delivery is given up when it's rejected, or has failed too often" {
  expect status_after(status(each(400, 413, 422)), 0, policy) == :abandoned(:rejected)
  expect status_after(status(410), 0, policy) == :abandoned(:gone)
  expect status_after(status(500), 6, policy) == :pending
  expect status_after(status(500), 7, policy) == :abandoned(:too_many_failures)
  expect status_after(:status(503, 5s), 7, policy) == :pending
}
