// How far back the history goes, and what `--keep` does to that.
import json
import server/scenarios { Peers, power_loss, run_command, start_command, wait }
import ../main { with_courier, with_early_snapshots }
import ./helpers/commands { counts, expect_answers, listed }
import ./helpers/customers { Customers, events_at, reply_with }
import ./helpers/lines {
  accepted, done, events, hold, marked, recover, refused, subscribe, unsubscribe,
}

with Peers = Customers {}

test "the history only goes back as far as it's kept" with scenarios {
  with_courier(() => {
    _ = run_command("run state", input: subscribe("a") + events("e1"))
    wait(2h)
    _ = run_command("run state --keep 1h", input: events("e2"))
    expect run_command("history state").stdout.lines().size == 1 and counts() == "2 0 0"
  })
}

test "a run without --keep keeps the history for as long as the last one did" with scenarios {
  with_courier(() => {
    reply_with("a", [400, 400])
    _ = run_command("run state --keep 720h", input: subscribe("a") + events("e1 e2"))
    wait(96h)
    courier = start_command("run state")
    wait(300ms)
    courier.type_text(recover("a"))
    courier.close_input()
    expect courier.wait_for_exit(1m) == 0 and courier.stdout().lines() == [accepted(2)]
    expect events_at("a") == "e1 e2 e1 e2"
  })
}

// No sum of a few stops comes near to one of these, so the time of a cut is never in doubt.
table Keep | hours: Int {
  hour     | 1
  usual    | 72
  month    | 720
}

table Stop | hours: Int {
  brief    | 2
  days     | 96
  months   | 2000
}

data Session { keep: Keep?, is_killed: Bool, stop: Stop }
type Sessions = List<Session> where it.size <= 6

test "the history has just what the latest --keep allows, or else three days" (sessions: Sessions)
    with scenarios {
  with_early_snapshots(() => {
    var latest = Keep.usual, ages = Map<Text, Int>()
    for number, session in sessions {
      option = if session.keep is some(keep) { " --keep {keep.hours}h" } else { "" }
      courier = start_command("run state{option}")
      courier.type_text(subscribe("a") + events("e{number}"))
      wait(20s)
      if session.is_killed { power_loss() } else { courier.signal(:term) }
      wait(1s)

      latest = session.keep else latest
      ages.retain((_, hours) => hours <= latest.hours)
      ages["e{number}>a"] = 0
      expect listed("") == ages.keys().join(" ")

      wait(1h * session.stop.hours)
      for _, edit hours in ages { hours += session.stop.hours }
    }
  })
}

test "the history is cut back while the worker has nothing else to do" with scenarios {
  with_courier(() => {
    start_command("run state").type_text(subscribe("a") + events("e1"))
    wait(71h)
    expect run_command("history state").stdout.lines().size == 1
    wait(9h)
    expect run_command("history state").stdout == "" and counts() == "1 0 0"
  })
}

test "the reports keep their order when what came first has been forgotten" with scenarios {
  with_courier(() => {
    _ = run_command("run state", input: subscribe("a") + events("e1") + unsubscribe("a"))
    urls = ["b", "c", "d"].map(name => "http://10.0.0.1/{name}")
    held = urls.map(url => subscribe(url.last_bytes(1), url) + hold(url.last_bytes(1)))
    _ = run_command("run state", input: held.join("") + events("e2 e3"))
    wait(80h)
    _ = run_command("run state")
    expect listed("") == "e2>b e2>c e2>d e3>b e3>c e3>d"
    status = json.parse(run_command("status state").stdout)
    expect status.at("endpoints").items().map(endpoint => endpoint.at("url").text()) == urls
  })
}

test "the ids of a request and an event are free again once --keep has passed" with scenarios {
  with_courier(() => {
    command = "run state --keep 1ms --max-failures 2 --first-delay 200ms"
    expect_answers(command, "0 delivered, 1 abandoned, 0 pending", [
      (marked(hold("b"), "r1"), refused("no such subscription")),
      (events("e0"), accepted(0)),
      (subscribe("b", "http://10.0.0.1/a"), done),
      (events("e1"), accepted(1)),
    ])

    expect_answers("run state", "0 delivered, 1 abandoned, 1 pending", [
      (marked(hold("b"), "r1"), done),
      (events("e0", payload: "2"), accepted(1)),
    ])
  })
}
