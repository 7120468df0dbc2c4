// Resending one delivery, and recovering all that a subscription lost.
import json
import server/scenarios { Peers, run_command, wait }
import ../main { with_courier }
import ./helpers/commands { counts, expect_answers, history_of, run_with_one_try }
import ./helpers/customers { Customers, events_at, reply_with }
import ./helpers/lines { accepted, done, events, hold, recover, refused, subscribe, unsubscribe }

with Peers = Customers {}

test "an event that was given up can be resent in a later run" with scenarios {
  with_courier(() => {
    reply_with("a", [400])
    _ = run_command("run state", input: subscribe("a") + events("e1 e2"))
    expect counts() == "1 1 0"

    line = `{"type":"resend","event":"e1","subscription":"a"}`
    expect run_command("run state", input: line).stdout.lines() == [done]
    expect events_at("a") == "e1 e2 e1" and counts() == "2 0 0"
  })
}

test "a recover takes what its subscription still wants, whatever it was abandoned for"
    with scenarios {
  with_courier(() => {
    url = "http://10.0.0.1/a"
    expect_answers(run_with_one_try, "0 delivered, 3 abandoned, 0 pending", [
      (subscribe("all", url), done),
      (hold("all"), done),
      (events("e1", "invoice.paid"), accepted(1)),
      (events("e2", "user.new"), accepted(1)),
      (events("e3", "invoice.sent"), accepted(1)),
      (unsubscribe("all"), done),
      (recover("all"), refused("no such subscription")),
      (subscribe("all", url, ["invoice.*"]), done),
      (recover("all"), accepted(2)),
    ])

    expect_answers(run_with_one_try, "0 delivered, 0 abandoned, 4 pending", [
      (subscribe("all", url), done),
      (hold("all"), done),
      (recover("all"), accepted(3)),
      (subscribe("all", url, ["order.*"]), done),
      (events("e4", "order.new"), accepted(1)),
    ])
  })
}

test "a time that the history printed recovers that delivery and the later ones" with scenarios {
  with_courier(() => {
    reply_with("a", [400, 400, 400])
    for id in ["e1", "e2", "e3"] {
      _ = run_command("run state", input: subscribe("a") + events(id))
      wait(1s + 700us)
    }

    line = recover("a", since: json.decode<Text>(history_of("e2", "since")))
    expect run_command("run state", input: line).stdout.lines() == [accepted(2)]
    expect events_at("a") == "e1 e2 e3 e2 e3"
  })
}
