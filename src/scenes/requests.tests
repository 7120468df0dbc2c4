// How lines are read and answered, and which subscriptions an event matches.
import server/scenarios { Peers, run_command }
import ../main { with_courier }
import ./helpers/commands { expect_answers }
import ./helpers/customers { Customers, events_at }
import ./helpers/lines {
  accepted, done, drain, events, having, hold, recover, refused, release, skip, subscribe,
}

with Peers = Customers {}

test "each line is answered, and each event reaches every subscriber in order" with scenarios {
  with_courier(() => {
    input = events("e0") + subscribe("a") + subscribe("b") + events("e1 e2 e1") + "[]\n"
    result = run_command("run state", input: input)
    expect result.exit_code == 0
      and result.stderr.ends_with("4 delivered, 0 abandoned, 0 pending\n")
    expect result.stdout.lines() == [
      `{"result":"accepted","deliveries":0}`,
      `{"result":"done"}`,
      `{"result":"done"}`,
      `{"result":"accepted","deliveries":2}`,
      `{"result":"accepted","deliveries":2}`,
      `{"result":"duplicate"}`,
      `{"result":"refused","reason":"must be an object"}`,
    ]
    expect events_at("a") == "e1 e2" and events_at("b") == "e1 e2"
  })
}

test "a request with a name that it doesn't have is refused, and changes nothing" with scenarios {
  with_courier(() => {
    anns = subscribe("a", "http://10.0.0.1/a")
    expect_answers("run state", "0 delivered, 1 abandoned, 1 pending", [
      (having(anns, "secret", "x"), refused(`"secret": unknown name`)),
      (events("e0"), accepted(0)),
      (anns, done),
      (hold("a"), done),
      (having(events("e1"), "created", "5"), accepted(1)),
      (events("e2"), accepted(1)),
      (skip("e2"), done),
      (having(skip("e1"), "account", "bob"), refused(`"account": unknown name`)),
      (having(recover("a"), "sinse", "2099-01-01T00:00:00Z"), refused(`"sinse": unknown name`)),
      (having(having(release("a"), "why", "fixed"), "at", "1"), refused(`"why": unknown name`)),
      (having(drain, "why", "deploy"), done),
      (drain, done),
    ])
  })
}
