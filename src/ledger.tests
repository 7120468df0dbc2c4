import codec
import ./samples { event, start, status }

// Returns a ledger in which e1 is pending for the endpoints a and b, and e2 for a.
fn sample() -> Ledger {
  var ledger = Ledger.new()
  ledger.apply(:accepted(event("e1"), Map.of_pairs([("to a", "a"), ("to b", "b")]), start))
  ledger.apply(:accepted(event("e2"), Map.of_pairs([("to a", "a")]), start))
  ledger
}

fn Ledger.post(edit self, url: Str, code: u16, becomes: Status, at: Moment = start) {
  outcome = Outcome { reply: status(code), status: becomes, pace: Pace { next_at: at } }
  @apply(:started(url, at))
  @apply(:finished(url, outcome, at))
}

test "a delivery is pending until it succeeds or is given up" {
  var ledger = sample()
  ledger.post("a", 500, :pending)
  expect ledger.counts() == Counts { pending: 3 }

  ledger.post("a", 200, :delivered)
  ledger.post("b", 400, :abandoned(:rejected))
  expect ledger.counts() == Counts { pending: 1, delivered: 1, abandoned: 1 }

  first = ledger.deliveries[Key { event: "e1", subscription: "to a" }]
  expect first.attempts.map(attempt => attempt.reply) == [status(500), status(200)]
}

test "a change that doesn't fit is refused" {
  var ledger = sample()
  outcome = Outcome { reply: status(200), status: :delivered, pace: Pace { next_at: start } }
  expect ledger.apply(:accepted(event("e1"), Map(), start)) fails Impossible {}
  expect ledger.apply(:finished("a", outcome, start)) fails Impossible {}

  ledger.apply(:started("a", start))
  expect ledger.apply(:started("a", start)) fails Impossible {}
  expect ledger.counts() == Counts { pending: 3 }
}

test "only a delivery that's waiting can be skipped" {
  var ledger = sample()
  ledger.post("b", 200, :delivered)
  ledger.apply(:started("a", start))
  key = Key { event: "e1", subscription: each("to a", "to b", "unknown") }
  expect ledger.apply(:skipped(key, start)) fails Impossible {}
  expect ledger.counts() == Counts { pending: 2, delivered: 1 }
}

// The last release wrote this. It had accepted z, y, x and w, in that order. z has been delivered
// to c, nobody wanted y, x waits at b and at a, and w at a.
const old_snapshot = """
  ioFJt3D6cvqHx40YoxPfXPHj8R38AIHfYmBgaIKvLkncQXpBdIZzG6scsR+RfhDHpM2hArQ/rULCpM0YyAAAAABBYwDAU+SC
  ry5J3EF4QXSGcxurHLEfkX4Qx6TNYAAAQWIAwIPmgq8uSdxBeEFzhnMbqxyxH5F+EMekzWAAAEFhAMCD5oKvLkncQXdBc4Zz
  G6scsR+RfhDHpM1gAABBYQDAg+YAAGZBY4S5IqE6fJWpyIaLANhpmH3QhxSQEMcAAAAAAADAkBrgYEFihLkioTp8lanIhosA
  2GmYfdCHFJAQxwAAAAAAAMCQGuChAq8uSdxBeEF0QWGEuSKhOnyVqciGiwDYaZh90IcUkBDHAAAAAAAAwJAa4KICry5J3EF4
  QXNBd0FzaEF6gq8urUKEUDuqRNhdE+5MaW52b2ljZS5wYWlkQTFBekNhbm4AQXmCry6tQoRQO6pE2F0T7kxpbnZvaWNlLnBh
  aWRBMUF5Q2FubgBBeIKvLq1ChFA7qkTYXRPuTGludm9pY2UucGFpZEExQXhDYW5uAEF3gq8urUKEUDuqRNhdE+5MaW52b2lj
  ZS5wYWlkQTFBd0Nhbm4ABIFrZmA=
  """

fn Ledger.history(self) -> Text {
  keys = @oldest_first().map(at => copy @deliveries.key_at(at))
  keys.map(key => "{key.event}>{key.subscription}").join(" ")
}

test "an earlier release's snapshot keeps its order, and is cut back like any other" {
  encoded = codec.from_base64(old_snapshot.replace("\n", "")) else panic("it's base64")
  var ledger = bytes.try_decode<Ledger>(encoded) else panic("it can be read")
  ledger.apply(:accepted(event("v"), Map.of_pairs([("s", "d")]), start))
  expect ledger.history() == "z>t x>t x>s w>s v>s"
  expect ledger.events.keys().sorted_by(id => ledger.events[id].number) == ["z", "y", "x", "w", "v"]

  ledger.post("b", 200, :delivered, start + 1s)
  ledger.apply(:forgot(start + 1s))
  expect ledger.history() == "x>t x>s w>s v>s" and ledger.events.keys().sorted() == ["v", "w", "x"]
  expect ledger.endpoints.keys().sorted_by(url => ledger.endpoints[url].number) == ["b", "a", "d"]

  ledger.apply(:forgot(start + 2s))
  expect ledger.history() == "x>s w>s v>s" and ledger.events.has("x")
  expect ledger.counts() == Counts { pending: 3, delivered: 2 }
}
