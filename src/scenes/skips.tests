// Skipping a pending delivery.
import json
import server/scenarios { Peers, run_command, start_command, wait }
import ../main { with_courier }
import ./helpers/commands { counts, expect_answers, history_of, listed, run_with_one_try }
import ./helpers/customers { Customers, events_at, gaps_at, reply_with }
import ./helpers/lines {
  accepted, done, drain, duplicate, events, hold, recover, refused, release, resend, skip,
  subscribe,
}

with Peers = Customers {}

test "a skip lasts through restarts, until its delivery is resent or recovered" with scenarios {
  with_courier(() => {
    url = "http://10.0.0.1/a"
    unknown = refused("the history has no such delivery")
    skips = skip("e2") + skip("e2") + skip("e9") + skip("e3", "audit")

    // With no newline, the drain is read after e1's post has started.
    input = subscribe("a", url) + events("e1 e2 e3 e4") + skips + drain.trim()
    first = run_command("run state --first-delay 1m", input: input)
    expect first.stdout.lines()[5..] == [done, duplicate, unknown, unknown, done]
    expect first.exit_code == 0 and counts() == "0 1 3"

    again = run_command("run state --first-delay 1m", input: skip("e2") + events("e2") + drain)
    expect again.stdout.lines() == [duplicate, duplicate, done] and counts() == "0 1 3"

    began = Clock.now()
    expect_answers(run_with_one_try, "0 delivered, 4 abandoned, 0 pending", [(skip("e1"), done)])
    expect Clock.now() - began < 1s
    expect json.normalize(run_command("status state").stdout) == json.normalize("""
      \{"matched": 4, "delivered": 0, "abandoned": 4, "pending": 0, "endpoints": [
        \{"url": "{url}", "state": "retrying", "pending": 0}
      ]}
      """)

    expect_answers(run_with_one_try, "0 delivered, 1 abandoned, 3 pending", [
      (hold("a"), done),
      (skip("e3"), refused("that delivery has ended")),
      (skip("e1"), duplicate),
      (resend("e2"), done),
      (skip("e2"), done),
      (recover("a"), accepted(4)),
      (skip("e3"), done),
    ])
  })
}

test "a skip works on hold and after a move, and leaves the other subscription's deliveries"
    with scenarios {
  with_courier(() => {
    (first, second) = ("http://10.0.0.1/a", "http://10.0.0.1/new")
    expect_answers(run_with_one_try, "0 delivered, 2 abandoned, 2 pending", [
      (subscribe("billing", first), done),
      (subscribe("audit", first), done),
      (hold("billing"), done),
      (hold("audit"), done),
      (events("e1"), accepted(2)),
      (events("e2"), accepted(2)),
      (skip("e2", "billing"), done),
      (subscribe("billing", second), done),
      (skip("e1", "billing"), done),
      (release("billing"), done),
    ])

    expect json.normalize(run_command("status state").stdout) == json.normalize("""
      \{"matched": 4, "delivered": 0, "abandoned": 2, "pending": 2, "endpoints": [
        \{"url": "{first}", "state": "held", "pending": 2},
        \{"url": "{second}", "state": "healthy", "pending": 0}
      ]}
      """)
    expect listed("--status abandoned --subscription audit") == ""
  })
}

test "a stuck event is skipped with its attempts, and the next is the next probe" with scenarios {
  with_courier(() => {
    reply_with("a", [500; 6])
    courier = start_command("run state")
    courier.type_text(subscribe("a") + events("e1 e2 e3"))
    wait(6m)
    (attempts, sent_at) = (history_of("e1", "attempts"), Clock.now())
    courier.type_text(skip("e1"))
    wait(10ms)
    expect courier.stdout().lines()[4..] == [done]
    expect sent_at <= json.decode<Moment>(history_of("e1", "since")) <= sent_at + 10ms

    courier.close_input()
    expect courier.wait_for_exit(5m) == 0 and counts() == "2 1 0"
    expect events_at("a") == "e1 e1 e1 e1 e1 e1 e2 e3" and gaps_at("a") == [1, 2, 4, 8, 300, 300, 1]
    expect history_of("e1", "reason") == `"skipped"` and history_of("e1", "attempts") == attempts
  })
}
