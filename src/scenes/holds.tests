// Holding a subscription, and releasing it.
import json
import server/scenarios { Peers, run_command, start_command, wait }
import ../main { with_courier }
import ./helpers/commands { change_in_flight, counts, expect_answers, listed, run_with_one_try }
import ./helpers/customers { Customers, gaps_at, reply_with }
import ./helpers/lines {
  accepted, done, duplicate, events, hold, recover, refused, release, resend, subscribe,
  unsubscribe,
}

with Peers = Customers {}

test "a hold stops its whole endpoint, and follows its subscription until it's released"
    with scenarios {
  with_courier(() => {
    (anns, bobs) = ("http://10.0.0.1/a", "http://10.0.0.1/b")
    no_subscription = refused("no such subscription")
    expect_answers(run_with_one_try, "0 delivered, 1 abandoned, 3 pending", [
      (subscribe("billing", anns, ["invoice.*"]), done),
      (subscribe("users", anns, ["user.*"]), done),
      (hold("billing"), done),
      (hold("billing"), done),
      (release("users"), done),
      (hold("orders"), no_subscription),
      (release("billing", account: "bob"), no_subscription),
      (recover("billing", account: "bob"), no_subscription),
      (events("e1", "invoice.paid"), accepted(1)),
      (events("e2", "user.new"), accepted(1)),
      (events("e3", "invoice.sent"), accepted(1)),
      (subscribe("billing", bobs, account: "bob"), done),
      (events("b1", "invoice.paid", account: "bob"), accepted(1)),
    ])

    expect json.normalize(run_command("status state").stdout) == json.normalize("""
      \{"matched": 4, "delivered": 0, "abandoned": 1, "pending": 3, "endpoints": [
        \{"url": "{anns}", "state": "held", "pending": 3},
        \{"url": "{bobs}", "state": "retrying", "pending": 0}
      ]}
      """)

    moved = subscribe("billing", "http://10.0.0.1/new", ["invoice.*"])
    expect_answers(run_with_one_try, "0 delivered, 2 abandoned, 2 pending", [(moved, done)])
    expect_answers(run_with_one_try, "0 delivered, 4 abandoned, 0 pending", [
      (release("billing"), done),
    ])

    expect_answers(run_with_one_try, "0 delivered, 2 abandoned, 2 pending", [
      (hold("billing"), done),
      (recover("billing", since: "2099-01-01T00:00:00Z"), accepted(0)),
      (recover("billing", since: "2020-01-01T01:00:00+01:00"), accepted(2)),
      (recover("billing"), accepted(0)),
      (resend("e1", "billing"), duplicate),
    ])

    expect listed("--status pending --subscription users") == ""
    expect listed("--status pending") == "e1>billing e3>billing"
  })
}

test "the status lists an unused endpoint for as long as it's held" with scenarios {
  with_courier(() => {
    listing = `[{"url":"http://10.0.0.1/a","state":"held","pending":0}]`
    _ = run_command("run state", input: subscribe("a", "http://10.0.0.1/a") + hold("a"))
    expect json.parse(run_command("status state").stdout).at("endpoints").json() == listing
    _ = run_command("run state", input: each(release("a"), unsubscribe("a")))
    expect json.parse(run_command("status state").stdout).at("endpoints").json() == "[]"
  })
}

test "a post in flight at a hold finishes as usual, and no other starts" with scenarios {
  with_courier(() => {
    (ending, left): (Int?, Str) =
      each((200, "1 0 1"), (400, "0 1 1"), (429, "0 0 2"), (none, "0 0 2"))
    change_in_flight(hold("a"), ending)
    expect counts() == left
  })
}

test "a release neither ends a pause nor shortens a wait" with scenarios {
  with_courier(() => {
    reply_with("a", [500, 500])
    courier = start_command("run state --pause-after 1")
    for line in [subscribe("a") + events("e1 e2"), hold("a"), release("a")] {
      courier.type_text(line)
      wait(1m)
    }

    courier.close_input()
    expect courier.wait_for_exit(10m) == 0 and gaps_at("a") == [300, 300, 1]
  })
}
