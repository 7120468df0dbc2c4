// How lines are read and answered, and which subscriptions an event matches.
import server/scenarios { Peers, run_command }
import ../main { with_courier }
import ./helpers/commands { expect_answers }
import ./helpers/customers { Customers, events_at }
import ./helpers/lines {
  accepted, done, drain, duplicate, events, having, hold, recover, refused, release, skip,
  subscribe, unsubscribe,
}

with Peers = Customers {}

test "each line is answered, and each event reaches every subscriber in order" with scenarios {
  with_courier(() => {
    input = events("e0") + subscribe("a") + subscribe("b") + events("e1 e2 e1") + "[]\n"
    result = run_command("run state", input: input)
    expect result.exit_code == 0
      and result.stderr.ends_with("4 delivered, 0 abandoned, 0 pending\n")
    expect result.stdout.lines() == [
      `{"result":"accepted","deliveries":0}`,
      `{"result":"done"}`,
      `{"result":"done"}`,
      `{"result":"accepted","deliveries":2}`,
      `{"result":"accepted","deliveries":2}`,
      `{"result":"duplicate"}`,
      `{"result":"refused","reason":"must be an object"}`,
    ]
    expect events_at("a") == "e1 e2" and events_at("b") == "e1 e2"
  })
}

test "a request with a name that it doesn't have is refused, and changes nothing" with scenarios {
  with_courier(() => {
    anns = subscribe("a", "http://10.0.0.1/a")
    expect_answers("run state", "0 delivered, 1 abandoned, 1 pending", [
      (having(anns, "secret", "x"), refused(`"secret": unknown name`)),
      (events("e0"), accepted(0)),
      (anns, done),
      (hold("a"), done),
      (having(events("e1"), "created", "5"), accepted(1)),
      (events("e2"), accepted(1)),
      (skip("e2"), done),
      (having(skip("e1"), "account", "bob"), refused(`"account": unknown name`)),
      (having(recover("a"), "sinse", "2099-01-01T00:00:00Z"), refused(`"sinse": unknown name`)),
      (having(having(release("a"), "why", "fixed"), "at", "1"), refused(`"why": unknown name`)),
      (having(drain, "why", "deploy"), done),
      (drain, done),
    ])
  })
}

test "a line that can't be read is refused with what's wrong with it" with scenarios {
  with_courier(() => {
    types = "subscribe, unsubscribe, event, resend, skip, hold, release, recover or drain"
    scheme = "the address is invalid: it doesn't start with http:// or https://"
    (anns, event) = (subscribe("b", "http://10.0.0.1/a"), events("e1"))
    expect_answers("run state", "0 delivered, 0 abandoned, 0 pending", [
      ("\n", refused("must be JSON, but is empty")),
      ("[]\n", refused("must be an object")),
      (`{"type":"pause"}` + "\n", refused(`"type": must be ` + types)),
      (hold("b").replace(`,"id":"b"`, ""), refused(`"id": is needed`)),
      (hold("b").replace("account", "acount"), refused(`"acount": unknown name`)),
      (hold("b").replace("}", `,"request_id":null}`), refused(`"request_id": is null`)),
      (hold("b").replace("}", `,"stet_version":1}`), refused(`"stet_version": unknown name`)),
      (anns.replace(`["*"]`, "[]"), refused(`"kinds": can't be empty`)),
      (anns.replace("*", "*.paid"), refused(`"kinds[0]": can only have a * last`)),
      (anns.replace("http:", "ftp:"), refused(`"url": ` + scheme)),
      (event.replace(`"payload":1,`, ""), refused(`"payload": is needed`)),
      (having(event, "stet_version", "x"), accepted(0)),
      (unsubscribe("b"), done),
    ])
  })
}

test "an event matches a subscription once, by its exact kind or its start, and keeps its id"
    with scenarios {
  with_courier(() => {
    (anns, bobs) = ("http://10.0.0.1/a", "http://10.0.0.1/b")
    taken = refused("another event has that id")
    expect_answers("run state", "0 delivered, 0 abandoned, 3 pending", [
      (subscribe("b", bobs, account: "bob"), done),
      (hold("b", account: "bob"), done),
      (subscribe("b", anns, ["invoice.*", "invoice.paid"]), done),
      (subscribe("exact", anns, ["invoice.paid"]), done),
      (hold("b"), done),
      (events("e1", "invoice.paid"), accepted(2)),
      (events("e2", "invoice.paid.late"), accepted(1)),
      (events("e3", "invoice"), accepted(0)),
      (events("e4", "Invoice.paid"), accepted(0)),
      (events("e3", "invoice"), duplicate),
      (events("e1", "invoice.paid", payload: "2"), taken),
      (events("e1", "invoice.paid", account: "bob"), taken),
    ])

    // Bob's endpoint was held first, but comes last because it's otherwise unused.
    status = run_command("status state")
    expect status.exit_code == 0 and status.stdout == """
      \{
        "matched": 3,
        "delivered": 0,
        "abandoned": 0,
        "pending": 3,
        "endpoints": [
          \{
            "url": "{anns}",
            "state": "held",
            "pending": 3
          },
          \{
            "url": "{bobs}",
            "state": "held",
            "pending": 0
          }
        ]
      }\n
      """
  })
}
