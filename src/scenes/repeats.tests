// Sending lines again, with a `request_id`.
import server/scenarios { FakeResponse, Peers, main_host, run_command, start_command }
import ../journal
import ../main { with_courier, with_early_snapshots }
import ../subscriptions { Owner }
import ./helpers/commands { counts, expect_answers, run_with_one_try }
import ./helpers/customers { Customers, events_at }
import ./helpers/lines {
  accepted, done, drain, duplicate, events, hold, marked, recover, refused, release, resend, skip,
  subscribe, unsubscribe,
}

with Peers = Customers {}

test "marked lines that were saved but not answered can be sent again" with scenarios {
  with_courier(() => {
    Peers.scripts["a"] = Deque.of([FakeResponse { delay_ms: 300 }])
    _ = run_command("run state", input: subscribe("a"))

    lines = marked(unsubscribe("a"), "r1") + marked(subscribe("a"), "r2") + events("e1 e2 e3 e4 e5")
    courier = start_command("run state")
    courier.close_output()
    courier.type_text(lines)
    expect courier.wait_for_exit(1m) == 1

    again = run_command("run state", input: lines)
    expect again.stdout.lines()
      == [done, done, duplicate, duplicate, duplicate, duplicate, duplicate]
    expect events_at("a") == "e1 e2 e3 e4 e5" and counts() == "5 0 0"
  })
}

test "a repeat gets its first answer, even a refusal, and another request can't have its id"
    with scenarios {
  with_courier(() => {
    anns = subscribe("a", "http://10.0.0.1/a")
    (leave, rejoin, go_on_hold) =
      (marked(unsubscribe("a"), "r1"), marked(anns, "r2"), marked(hold("a"), "r3"))
    expect_answers(run_with_one_try, "0 delivered, 0 abandoned, 3 pending", [
      (anns, done),
      (leave, done),
      (rejoin, done),
      (go_on_hold, done),
      (events("e1"), accepted(1)),
      (events("e2"), accepted(1)),
      (events("e3"), accepted(1)),
    ])

    expect_answers(run_with_one_try, "0 delivered, 0 abandoned, 3 pending", [
      (leave, done),
      (rejoin, done),
      (go_on_hold, done),
      (events("e1"), duplicate),
      (`{"request_id": "r1", "id": "a", "account": "ann", "type": "unsubscribe"}` + "\n", done),
    ])

    (taken, unknown) =
      (refused("another request has that id"), refused("the history has no such delivery"))
    expect_answers(run_with_one_try, "0 delivered, 2 abandoned, 2 pending", [
      (marked(release("a"), "r3"), taken),
      (marked(unsubscribe("a", account: "bob"), "r1"), taken),
      (marked(resend("e1"), "r4"), duplicate),
      (marked(skip("e1"), "r5"), done),
      (marked(resend("e1"), "r4"), duplicate),
      (marked(skip("e1"), "r5"), done),
      (marked(recover("a"), "e1"), accepted(1)),
      (skip("e1"), done),
      (skip("e2"), done),
      (marked(recover("a"), "e1"), accepted(1)),
      (marked(skip("e4"), "r6"), unknown),
      (marked(events("e4"), "r1"), accepted(1)),
      (marked(skip("e4"), "r6"), unknown),
      (marked(release("a"), ""), refused(`"request_id": can't be empty`)),
    ])

    expect_answers(run_with_one_try, "0 delivered, 0 abandoned, 4 pending", [
      (marked(recover("a", since: "soon"), "r7"), refused(`"since": must be an RFC 3339 time`)),
      (marked(recover("a", since: "9999-12-31T23:59:59-08:00"), "r7"), accepted(0)),
      (recover("a", since: "0000-01-01T00:00:00+23:59"), accepted(2)),
      (marked(drain, "r1"), done),
    ])
  })
}

test "a repeat may spell its address or its time another way, but not reorder its kinds"
    with scenarios {
  with_courier(() => {
    (url, taken) = ("http://10.0.0.1/a", refused("another request has that id"))
    expect_answers("run state", "0 delivered, 1 abandoned, 0 pending", [
      (marked(subscribe("b", url, ["x", "y"]), "r1"), done),
      (hold("b"), done),
      (events("e1", "x"), accepted(1)),
      (skip("e1", "b"), done),
      (marked(recover("b", since: "2020-01-01T00:00:00Z"), "r2"), accepted(1)),
      (marked(recover("b", since: "2020-01-01 01:00:00+01:00"), "r2"), accepted(1)),
      (marked(recover("b"), "r2"), taken),
      (unsubscribe("b"), done),
      (marked(subscribe("b", "HTTP://10.0.0.1:80/a", ["x", "y"]), "r1"), done),
      (marked(subscribe("b", url, ["y", "x"]), "r1"), taken),
      (events("e2", "x"), accepted(0)),
    ])
  })
}

type Few = Int where 0 <= it < 2

type Asked =
  | subscribe(Few, address: Few)
  | unsubscribe(Few)
  | hold(Few)
  | release(Few)
  | recover(Few)
  | resend(Few, event: Few)
  | skip(Few, event: Few)
  | event

// Returns the line, marked unless it's an event. The subscriptions are s0 and s1.
fn line_for(asked: Asked, number: Int) -> Text {
  line = match asked {
    :subscribe(id, address) => subscribe("s{id}", "http://10.0.0.1/{address}")
    :unsubscribe(id) => unsubscribe("s{id}")
    :hold(id) => hold("s{id}")
    :release(id) => release("s{id}")
    :recover(id) => recover("s{id}")
    :resend(id, event) => resend("e{event + 1}", "s{id}")
    :skip(id, event) => skip("e{event + 1}", "s{id}")
    :event => return events("e{number}")
  }

  marked(line, "r{number}")
}

// Describes the folder's subscriptions, holds, deliveries and backlogs, without their times.
fn contents(folder: Path) -> Text {
  saved =
    main_host().run_function(() => journal.read(folder) catch e { panic("it can be read: {e}") })
  owners = ["s0", "s1"].map(id => Owner { account: "ann", id })
  parts = [
    "{owners.map(owner => copy saved.subscriptions.find("ann", owner.id)?.url else "none")}",
    "{saved.holds.urls().map(url => owners.map(owner => saved.holds.has(url, owner)))}",
    "{saved.deliveries.map((key, each) => "{key} {each.url} {each.status} {each.resends}")}",
    "{saved.endpoints.map((url, endpoint) => "{url} {endpoint.backlog.into_list()}")}",
  ]

  parts.join("\n")
}

test "wherever a worker ends, sending the unanswered lines again is as if each was sent once" (
  drawn: List<Asked>,
  unsaved: u8,
  answered: u8,
) with scenarios {
  with_early_snapshots(() => {
    asked = [Asked.subscribe(0, 0), :event, :event] + drawn.first_items(20)
    lines = List.filled_by(asked.size, number => line_for(asked[number], number))
    saved = lines.size - Int(unsaved) % lines.size
    first = Int(answered) % saved

    // Both addresses stay held, since a recover goes behind whatever a worker has begun to post.
    holds = [0, 1].map(address => {
      subscribe("h{address}", "http://10.0.0.1/{address}", ["none"]) + hold("h{address}")
    })

    for folder in ["once", "twice"] { _ = run_command("run {folder}", input: holds.join("")) }

    var answers =
      run_command("run once", input: lines.join("") + drain).stdout.lines().map(line => copy line)
    expect not answers.any(answer => answer.contains("request_id"))
    for at in first..saved {
      if asked[at] is :event { answers[at] = duplicate }
    }

    _ = run_command("run twice", input: lines[..saved].join("") + drain)
    again = run_command("run twice", input: lines[first..].join("") + drain)
    expect again.stdout == answers[first..].join("\n") + "\n"
      and contents("twice") == contents("once")
  })
}
