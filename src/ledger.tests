import ./samples { event, start, status }

// Returns a ledger in which e1 is pending for the endpoints a and b, and e2 for a.
fn sample() -> Ledger {
  var ledger = Ledger.new()
  ledger.apply(:accepted(event("e1"), Map.of_pairs([("to a", "a"), ("to b", "b")]), start))
  ledger.apply(:accepted(event("e2"), Map.of_pairs([("to a", "a")]), start))
  ledger
}

fn Ledger.post(edit self, url: Str, code: u16, becomes: Status, at: Moment = start) {
  outcome = Outcome { reply: status(code), status: becomes, pace: Pace { next_at: at } }
  @apply(:started(url, at))
  @apply(:finished(url, outcome, at))
}

test "a delivery is pending until it succeeds or is given up" {
  var ledger = sample()
  ledger.post("a", 500, :pending)
  expect ledger.counts() == Counts { pending: 3 }

  ledger.post("a", 200, :delivered)
  ledger.post("b", 400, :abandoned(:rejected))
  expect ledger.counts() == Counts { pending: 1, delivered: 1, abandoned: 1 }

  first = ledger.deliveries[Key { event: "e1", subscription: "to a" }]
  expect first.attempts.map(attempt => attempt.reply) == [status(500), status(200)]
}

test "a change that doesn't fit is refused" {
  var ledger = sample()
  outcome = Outcome { reply: status(200), status: :delivered, pace: Pace { next_at: start } }
  expect ledger.apply(:accepted(event("e1"), Map(), start)) fails Impossible {}
  expect ledger.apply(:finished("a", outcome, start)) fails Impossible {}

  ledger.apply(:started("a", start))
  expect ledger.apply(:started("a", start)) fails Impossible {}
  expect ledger.counts() == Counts { pending: 3 }
}

test "only a delivery that's waiting can be skipped" {
  var ledger = sample()
  ledger.post("b", 200, :delivered)
  ledger.apply(:started("a", start))
  key = Key { event: "e1", subscription: each("to a", "to b", "unknown") }
  expect ledger.apply(:skipped(key, start)) fails Impossible {}
  expect ledger.counts() == Counts { pending: 2, delivered: 1 }
}
