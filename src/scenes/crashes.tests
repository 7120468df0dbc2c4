// Kills, power cuts and bad disks, at any point in a request, a post or a snapshot.
import bytes
import json
import server/scenarios {
  FakeResponse, HostProcess, Peers, main_host, power_loss, run_command, set_disk_fault,
  set_peer_deadline, start_command, wait,
}
import server/wal
import ../ledger { Ledger }
import ../main { with_courier, with_early_snapshots }
import ./helpers/commands { counts, history_of, listed }
import ./helpers/customers { Customers, events_at, expect_in_order, gaps_at, reply_with, url_of }
import ./helpers/lines {
  accepted, done, drain, events, hold, marked, recover, release, skip, subscribe, unsubscribe,
}

with Peers = Customers {}

test "whatever fails, an event that was answered is delivered in order, and counted once"
    with scenarios {
  with_courier(() => {
    lines = (subscribe("a") + subscribe("b") + events("e1 e2")).lines().map(line => "{line}\n")

    // Nothing can keep the order at an endpoint that acts on a post after it has timed out or
    // failed.
    for endpoint in ["a", "b"] { set_peer_deadline(endpoint, 1s) }
    first = simulate(() => run_command("run state", input: lines.join("")))

    unanswered = lines[first.stdout.count("\n")..].join("")
    expect run_command("run state", input: unanswered).exit_code == 0
    for endpoint in ["a", "b"] { expect_in_order(endpoint, "e1 e2") }
    expect counts() == "4 0 0"
  })
}

test "after a kill, nothing is answered until the disk has room to confirm it" with scenarios {
  with_courier(() => {
    reply_with("a", [410])
    _ = run_command("run state", input: subscribe("a") + events("e0"))

    // The kill comes as e1 is being synced.
    lines = events("e1") + drain
    killed = simulate(replay: "crash(Disk.sync, 2)", () => run_command("run state", input: lines))
    expect killed.stdout == "" and counts() == "0 1 1"

    // The endpoint is paused, so the worker could call e1 a duplicate without writing anything.
    set_disk_fault(:full)
    failed = run_command("run state", input: lines)
    expect failed.exit_code == 1 and failed.stdout == ""

    set_disk_fault(:ok)
    expect run_command("run state", input: events("e1")).exit_code == 0 and counts() == "1 1 0"
  })
}

// Returns the ledger in the latest snapshot, without the changes that were made since.
fn latest_snapshot() -> Ledger? {
  main_host().run_function(() => {
    var found: Ledger? = none
    wal.read("state", "journal", record => {
      if record.first() == 'S' { found = bytes.try_decode<Ledger>(record[1..]) }
      true
    }) catch e {
      panic("the journal can be read: {e}")
    }

    found
  })
}

// Pauses one endpoint, and leaves a post in flight at another. Then passes `send` the worker and an
// event that's larger than the last snapshot, so that the round which saves it writes another.
// Last, cuts the power, and checks that the next run carries on exactly.
fn with_snapshot_due(send: fn(HostProcess, Str)) {
  with_early_snapshots(() => {
    reply_with("paused", [500])
    Peers.scripts["slow"] = Deque.of([FakeResponse { delay_ms: 180_000 }])
    command = "run state --pause-after 1 --timeout 4m"
    courier = start_command(command)
    courier.type_text(subscribe("paused") + subscribe("slow") + events("e1 e2"))
    wait(1s)

    large = events("e3", payload: json.quote("x".repeat(3000)))
    send(courier, large)
    power_loss()

    unanswered = if courier.stdout().count("\n") == 5 { "" } else { large }
    expect run_command(command, input: unanswered).exit_code == 0 and counts() == "6 0 0"
    expect events_at("paused") == "e1 e1 e2 e3" and gaps_at("paused") == [300, 1, 0]
    expect events_at("slow") == "e1 e1 e2 e3" and gaps_at("slow")[0] >= 240
  })
}

test "a snapshot keeps a paused endpoint and a post in flight" with scenarios {
  with_snapshot_due((courier, line) => {
    courier.type_text(line)
    wait(1s)
    snapshot = latest_snapshot() else panic("there's a snapshot")
    expect snapshot.events.has("e3")
    expect snapshot.endpoints[url_of("paused")].pace.is_paused
    expect snapshot.endpoints[url_of("slow")].in_flight is not none
  })
}

test "a kill, a power cut or a bad disk in the middle of a snapshot loses nothing" with scenarios {
  with_snapshot_due((courier, line) => simulate(() => {
    courier.type_text(line)
    wait(1s)
  }))
}

test "whatever fails, an address that was left gets no further post, and nothing is lost"
    with scenarios {
  with_early_snapshots(() => {
    Peers.scripts["a"] = Deque.of([FakeResponse { status: 400, delay_ms: 5000 }])

    // If the line is lost unanswered, no retry is due before the next worker has been sent it.
    courier = start_command("run state --first-delay 1m")
    courier.type_text(subscribe("a") + events("e0 e1"))
    wait(1s)

    is_moved = each(true, false)
    line = if is_moved { subscribe("a", url_of("new")) } else { unsubscribe("a") }
    if is_moved { set_peer_deadline("new", 1s) }
    simulate(() => {
      courier.type_text(line)
      wait(6s)
    })

    power_loss()
    unanswered = if courier.stdout().count("\n") == 4 { "" } else { line }
    expect run_command("run state", input: unanswered).exit_code == 0 and events_at("a") == "e0"
    expect_in_order("new", if is_moved { "e0 e1" } else { "" })
    expect counts() == if is_moved { "2 0 0" } else { "0 2 0" }
  })
}

test "whatever fails, a hold lasts, and a recover queues all that was lost or none" with scenarios {
  with_early_snapshots(() => {
    // The ids don't sort in the order in which the events are accepted.
    reply_with("a", [400, 200, 400])
    _ = run_command("run state", input: subscribe("a") + events("z y x"))

    lines = [hold("a"), events("w"), recover("a")]
    courier = start_command("run state")
    simulate(
      () => for line in lines {
        courier.type_text(line)
        wait(1s)
      }
    )

    power_loss()
    answered = courier.stdout().count("\n")
    expect counts() is "1 2 0" | "1 2 1" | "1 0 3"
    expect run_command("run state", input: lines[answered..].join("")).exit_code == 0
    expect counts() == "1 0 3" and events_at("a") == "z y x"

    expect run_command("run state", input: release("a")).exit_code == 0
    expect counts() == "4 0 0" and events_at("a") == "z y x z x w"
  })
}

test "whatever fails, a skipped event isn't posted again, and the rest come in order"
    with scenarios {
  with_early_snapshots(() => {
    reply_with("a", [500])

    // If a line is lost unanswered, no retry is due before the next worker has been sent it.
    courier = start_command("run state --first-delay 5m")
    courier.type_text(subscribe("a") + events("e1 e2 e3 e4"))
    wait(1s)

    lines = [skip("e3"), skip("e1")]
    set_peer_deadline("a", 1s)
    simulate(
      () => for line in lines {
        courier.type_text(line)
        wait(1s)
      }
    )

    power_loss()
    answered = courier.stdout().lines()[5..]
    expect answered.all(answer => answer == done)
    expect run_command("run state", input: lines[answered.size..].join("")).exit_code == 0
    expect counts() == "2 2 0" and events_at("a").count("e1") == 1
    expect_in_order("a", "e1 e2 e4")
  })
}

test "whatever fails, a marked request is carried out once" with scenarios {
  with_early_snapshots(() => {
    anns = subscribe("a", "http://10.0.0.1/a")
    _ = run_command("run state", input: anns + hold("a") + events("e0"))

    // A second unsubscribe would abandon e1, and a second recover would bring e2 back.
    lines = marked(unsubscribe("a"), "r1")
      + marked(anns, "r2")
      + marked(hold("a"), "r3")
      + events("e1 e2")
      + marked(recover("a"), "r4")
      + marked(skip("e2"), "r5")
    _ = simulate(() => run_command("run state", input: lines))
    power_loss()

    answers = run_command("run state", input: lines).stdout.lines()
    expect answers[..3] == [done, done, done] and answers[5..] == [accepted(1), done]
    expect listed("--status pending") == "e0>a e1>a" and counts() == "0 1 2"
    expect ["e0", "e1", "e2"].map(id => history_of(id, "resends")) == ["1", "0", "0"]
  })
}
