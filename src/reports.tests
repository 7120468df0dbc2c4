import ./ledger { Outcome }
import ./pacing { Pace, Reply, Status }
import ./samples { event, start }

// Ann's event has timed out and then been given up, and Bob's is waiting behind it.
fn sample() -> Ledger {
  var saved = Ledger.new()
  for (id, account) in [("e1", "ann"), ("e2", "bob")] {
    saved.apply(:accepted(event(id, account), Map.of_pairs([("s", "u")]), start))
  }

  replies: List<(Reply, Status)> = [
    (:no_answer("timed out"), :pending),
    (:status(410, 0s), :abandoned(:gone)),
  ]
  for i, (reply, status) in replies {
    now = start + 1s * i
    saved.apply(:started("u", now))
    saved.apply(
      :finished(
        "u",
        Outcome { reply, status, pace: Pace { next_at: now + 1s, is_paused: true } },
        now,
      )
    )
  }

  saved
}

fn history_lines(account: Text?, event_id: Text?) -> List<Text> {
  var lines = List<Text>()
  history(sample(), Filter { account, event: event_id }, line => lines.push(line))
  lines
}

test "the status has the counts and each endpoint" {
  expect json.normalize(status(sample())) == json.normalize("""
    \{"matched": 2, "delivered": 0, "abandoned": 1, "pending": 1, "endpoints": [
      \{"url": "u", "state": "paused", "pending": 1, "next_post_at": "1970-01-01T00:00:02.000Z"}
    ]}
    """)
}

test "the history has every attempt, and why a delivery was given up" {
  expect json.normalize(history_lines(none, none)[0]) == json.normalize("""
    \{"event": "e1", "account": "ann", "subscription": "s", "url": "u", "status": "abandoned",
      "reason": "gone", "since": "1970-01-01T00:00:01.000Z", "resends": 0, "attempts": [
      \{"at": "1970-01-01T00:00:00.000Z", "error": "timed out"},
      \{"at": "1970-01-01T00:00:01.000Z", "status": 410}
    ]}
    """)
}

test "the history can be narrowed to an account or an event" {
  [first, second] = history_lines(none, none) else panic("there are two deliveries")
  expect history_lines("bob", none) == [second] and history_lines(none, "e1") == [first]
  expect history_lines("bob", "e1").is_empty()
}
