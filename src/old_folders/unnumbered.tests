import codec
import ../samples { event, start }

// The last program from before numbering wrote this. It had accepted z, y, x and w, in that order.
// z has been delivered to c, nobody wanted y, x waits at b and at a, and w at a.
const old_snapshot = """
  ioFJt3D6cvqHx40YoxPfXPHj8R38AIHfYmBgaIKvLkncQXpBdIZzG6scsR+RfhDHpM2hArQ/rULCpM0YyAAAAABBYwDAU+SC
  ry5J3EF4QXSGcxurHLEfkX4Qx6TNYAAAQWIAwIPmgq8uSdxBeEFzhnMbqxyxH5F+EMekzWAAAEFhAMCD5oKvLkncQXdBc4Zz
  G6scsR+RfhDHpM1gAABBYQDAg+YAAGZBY4S5IqE6fJWpyIaLANhpmH3QhxSQEMcAAAAAAADAkBrgYEFihLkioTp8lanIhosA
  2GmYfdCHFJAQxwAAAAAAAMCQGuChAq8uSdxBeEF0QWGEuSKhOnyVqciGiwDYaZh90IcUkBDHAAAAAAAAwJAa4KICry5J3EF4
  QXNBd0FzaEF6gq8urUKEUDuqRNhdE+5MaW52b2ljZS5wYWlkQTFBekNhbm4AQXmCry6tQoRQO6pE2F0T7kxpbnZvaWNlLnBh
  aWRBMUF5Q2FubgBBeIKvLq1ChFA7qkTYXRPuTGludm9pY2UucGFpZEExQXhDYW5uAEF3gq8urUKEUDuqRNhdE+5MaW52b2lj
  ZS5wYWlkQTFBd0Nhbm4ABIFrZmA=
  """

fn Ledger.history(self) -> Text {
  keys = @oldest_first().map(at => copy @deliveries.key_at(at))
  keys.map(key => "{key.event}>{key.subscription}").join(" ")
}

test "a snapshot from before numbering keeps its order, and is cut back like any other" {
  encoded = codec.from_base64(old_snapshot.replace("\n", "")) else panic("it's base64")
  var ledger = bytes.try_decode<Ledger>(encoded) else panic("it can be read")
  ledger.apply(:accepted(event("v"), Map.of_pairs([("s", "d")]), start))
  expect ledger.history() == "z>t x>t x>s w>s v>s"
  expect ledger.events.keys().sorted_by(id => ledger.events[id].number) == ["z", "y", "x", "w", "v"]

  ledger.post("b", 200, :delivered, start + 1s)
  ledger.apply(:forgot(start + 1s))
  expect ledger.history() == "x>t x>s w>s v>s" and ledger.events.keys().sorted() == ["v", "w", "x"]
  expect ledger.endpoints.keys().sorted_by(url => ledger.endpoints[url].number) == ["b", "a", "d"]

  ledger.apply(:forgot(start + 2s))
  expect ledger.history() == "x>s w>s v>s" and ledger.events.has("x")
  expect ledger.counts() == Counts { pending: 3, delivered: 2 }
}
