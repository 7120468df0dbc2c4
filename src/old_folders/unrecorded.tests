import ../ledger { Attempt }
import ../pacing { Reply }
import ../samples { start, status }

// Returns whether this delivery counts as tried in a snapshot from before recovers, if it's first
// at an endpoint whose last reply set this wait.
fn is_tried_in_old_snapshot(first: Delivery, wait: Duration) -> Bool {
  key = Key { event: "e1", subscription: "s" }
  pace = Pace { decided_at: start, next_at: start + wait }
  Endpoint { backlog: Deque.of([key]), pace }.is_first_tried(Map.of_pairs([(key, first)]))
}

fn answered_with(reply: Reply) -> Delivery {
  Delivery { url: "a", since: start, attempts: [Attempt { at: start, reply }] }
}

test "in an old snapshot, a first delivery has been tried if it failed or was put off there" {
  expect is_tried_in_old_snapshot(Delivery { ..answered_with(status(500)), failures: 1 }, 1s)

  put_off = answered_with(each(status(429), :status(503, 1s), :interrupted))
  expect is_tried_in_old_snapshot(Delivery { ..put_off, resends: each(0, 1) }, 1s)
}

test "in an old snapshot, a first delivery hasn't been tried if it's new, moved or resent" {
  expect not is_tried_in_old_snapshot(Delivery { url: "a", since: start }, 1s)
  expect not is_tried_in_old_snapshot(answered_with(status(500)), 1s)

  put_off = answered_with(status(429))
  expect not is_tried_in_old_snapshot(put_off, 0s)
  expect not is_tried_in_old_snapshot(Delivery { ..put_off, resends: 1, since: start + 1s }, 1s)
}
