// Subscriptions that change their address or leave, and who may take an address.
import json
import server/scenarios { FakeResponse, Peers, run_command, start_command, wait }
import ../main { with_courier }
import ./helpers/commands { change_in_flight, counts, expect_answers, history_of }
import ./helpers/customers { Customers, events_at, gaps_at, reply_with, url_of }
import ./helpers/lines {
  accepted, done, drain, duplicate, events, refused, resend, subscribe, unsubscribe,
}

with Peers = Customers {}

test "a backlog follows its subscription away from a dead address" with scenarios {
  with_courier(() => {
    reply_with("a", [500; 5])
    courier = start_command("run state")
    courier.type_text(subscribe("a") + events("e0 e1 e2 e3 e4"))
    wait(1m)
    since = history_of("e0", "since")
    courier.type_text(subscribe("a", url_of("new")) + events("e5") + drain)
    expect courier.wait_for_exit(1s) == 0
    expect history_of("e0", "url") == json.quote(url_of("new"))
    expect history_of("e0", "since") == since and history_of("e0", "resends") == "0"
    expect history_of("e0", "attempts").count(`"status":500`) == 5

    // The worker doesn't stay for the dead address's next probe.
    expect start_command("run state", piped_input: "").wait_for_exit(1s) == 0
    expect events_at("new") == "e0 e1 e2 e3 e4 e5" and events_at("a") == "e0 e0 e0 e0 e0"
    expect counts() == "6 0 0" and run_command("status state").stdout.contains(`"paused"`)
  })
}

test "only its own deliveries follow a subscription, whatever its kinds are now" with scenarios {
  with_courier(() => {
    // These addresses are private, so every post fails.
    (first, second) = ("http://10.0.0.1/old", "http://10.0.0.1/new")
    expect_answers("run state", "0 delivered, 0 abandoned, 3 pending", [
      (subscribe("billing", first, ["invoice.*"]), done),
      (subscribe("users", first, ["user.*"]), done),
      (events("e1", "invoice.paid"), accepted(1)),
      (events("e2", "user.new"), accepted(1)),
      (events("e3", "invoice.sent"), accepted(1)),
      (subscribe("billing", second, ["order.*"]), done),
      (resend("e1", "billing"), duplicate),
      (subscribe("users", first, ["team.*"]), done),
      (drain, done),
    ])

    options = "--max-failures 1 --pause-after 2 --first-delay 1ms --probe-every 10ms"
    expect run_command("run state {options}").exit_code == 0
    expect json.normalize(run_command("status state").stdout) == json.normalize("""
      \{"matched": 3, "delivered": 0, "abandoned": 3, "pending": 0, "endpoints": [
        \{"url": "{first}", "state": "retrying", "pending": 0},
        \{"url": "{second}", "state": "paused", "pending": 0}
      ]}
      """)
  })
}

test "a post in flight ends before its backlog is posted to a new address" with scenarios {
  with_courier(() => {
    ending: Int? = each(200, 400, 410, 429, 500, none)
    change_in_flight(subscribe("a", url_of("new")), ending)
    expect events_at("new") == (if ending == 200 { "e1" } else { "e0 e1" }) and counts() == "2 0 0"
  })
}

test "an unsubscribe abandons the backlog, which can be resent after a subscribe" with scenarios {
  with_courier(() => {
    reply_with("a", [500])
    courier = start_command("run state --pause-after 1")
    courier.type_text(subscribe("a") + events("e0 e1 e2 e3 e4"))
    wait(1m)
    courier.type_text(unsubscribe("a"))
    courier.close_input()
    expect courier.wait_for_exit(1s) == 0 and events_at("a") == "e0" and counts() == "0 5 0"
    expect history_of("e3", "reason") == `"unsubscribed"`

    // The endpoint is still paused, so that's a probe.
    expect run_command("run state", input: subscribe("a") + resend("e3")).exit_code == 0
    expect events_at("a") == "e0 e3" and gaps_at("a") == [300] and counts() == "1 4 0"
  })
}

test "an unsubscribe leaves another account's subscription with that id alone" with scenarios {
  with_courier(() => {
    no_longer = refused("that subscription no longer wants the event")
    expect_answers("run state", "0 delivered, 1 abandoned, 2 pending", [
      (subscribe("billing", "http://10.0.0.1/old"), done),
      (subscribe("billing", "http://10.0.0.1/new", account: "bob"), done),
      (events("e1"), accepted(1)),
      (events("e2"), accepted(1)),
      (events("b1", account: "bob"), accepted(1)),
      (unsubscribe("billing"), done),
      (resend("e1", "billing"), no_longer),
      (subscribe("billing", "http://10.0.0.1/old"), done),
      (resend("e1", "billing"), done),
      (resend("e1", "billing"), duplicate),
      (resend("b1", "billing"), duplicate),
      (drain, done),
    ])
  })
}

test "a post in flight at an unsubscribe is delivered, or else abandoned" with scenarios {
  with_courier(() => {
    ending: Int? = each(200, 400, 410, 429, 500, none)
    change_in_flight(unsubscribe("a"), ending)
    expect counts() == if ending == 200 { "1 1 0" } else { "0 2 0" }
    if ending != 200 { expect history_of("e0", "reason") == `"unsubscribed"` }
  })
}

test "an address is kept to one account, until that has left it" with scenarios {
  with_courier(() => {
    (address, in_use) = ("https://hooks.example/in", refused("another account uses that address"))
    expect_answers("run state", "0 delivered, 0 abandoned, 2 pending", [
      (subscribe("billing", address, ["invoice.*"]), done),
      (subscribe("all", "https://HOOKS.example:443/in", account: "bob"), in_use),
      (events("b1", "invoice.paid", account: "bob"), accepted(0)),
      (subscribe("users", address, ["user.*"]), done),
      (subscribe("all", "{address}?account=bob", account: "bob"), done),
      (subscribe("all", address, ["user.*"], account: "bob"), in_use),
      (events("b2", "invoice.paid", account: "bob"), accepted(1)),
      (events("a1", "invoice.paid"), accepted(1)),
      (drain, done),
    ])

    expect_answers("run state", "0 delivered, 1 abandoned, 1 pending", [
      (subscribe("all", address, account: "bob"), in_use),
      (unsubscribe("billing"), done),
      (subscribe("all", address, account: "bob"), in_use),
      (unsubscribe("users"), done),
      (subscribe("all", address, account: "bob"), done),
      (subscribe("billing", address), in_use),
      (subscribe("all", "{address}?account=bob", account: "cat"), done),
      (drain, done),
    ])
  })
}

test "an address isn't free until the last post of the account that left it has ended"
    with scenarios {
  with_courier(() => {
    Peers.scripts["a"] = Deque.of([FakeResponse { status: 500, delay_ms: 5000 }])
    courier = start_command("run state")
    courier.type_text(subscribe("a") + events("e1"))
    wait(1s)
    bobs = subscribe("a", url_of("a"), account: "bob")
    courier.type_text(each(unsubscribe("a"), subscribe("a", url_of("new"))) + bobs)
    wait(5s)
    courier.type_text(bobs + events("b1", account: "bob"))
    courier.close_input()
    expect courier.wait_for_exit(1m) == 0
    expect courier.stdout().lines()[2..]
      == [done, refused("another account uses that address"), done, accepted(1)]
    expect events_at("a") == "e1 b1" and gaps_at("a") == [6]
  })
}
