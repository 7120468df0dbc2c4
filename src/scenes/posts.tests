// What a reply leads to, and how the places for posts are shared.
import server/scenarios { FakeResponse, Peers, run_command, set_peer, start_command, wait }
import ../main { with_courier }
import ./helpers/commands { counts, expect_answers, history_of }
import ./helpers/customers { Customers, events_at, gaps_at, reply_with, url_of }
import ./helpers/lines { accepted, done, events, subscribe }

with Peers = Customers {}

test "a failing endpoint is backed away from, probed, and then released" with scenarios {
  with_courier(() => {
    reply_with("a", [500, 500, 500, 500, 500, 500])
    expect run_command("run state", input: subscribe("a") + events("e1 e2 e3")).exit_code == 0
    expect events_at("a") == "e1 e1 e1 e1 e1 e1 e1 e2 e3"
    expect gaps_at("a") == [1, 2, 4, 8, 300, 300, 1, 0]
  })
}

test "Retry-After is obeyed, and a rejected event is given up" with scenarios {
  with_courier(() => {
    slow_down = FakeResponse { status: 429, headers: [("retry-after", "90")] }
    Peers.scripts["a"] = Deque.of([slow_down, FakeResponse { status: 422 }])
    result = run_command("run state", input: subscribe("a") + events("e1 e2"))
    expect result.stderr.ends_with("1 delivered, 1 abandoned, 0 pending\n")
    expect events_at("a") == "e1 e1 e2" and gaps_at("a") == [90, 1]
  })
}

test "a redirect isn't followed, and is a failure" with scenarios {
  with_courier(() => {
    headers: List<(Text, Text)> = [("location", url_of(each("a", "b")))]
    Peers.scripts["a"] = Deque.of([FakeResponse { status: each(302, 307, 308), headers }])
    result = run_command("run state --max-failures 1", input: subscribe("a") + events("e1"))
    expect result.stderr.ends_with("0 delivered, 1 abandoned, 0 pending\n")
    expect Peers.received.size == 1
  })
}

test "an endpoint has ten seconds to reply" with scenarios {
  with_courier(() => {
    (delay_ms, outcome) = each((9900, "1 0 0"), (10_100, "0 1 0"))
    Peers.scripts["a"] = Deque.of([FakeResponse { delay_ms }])
    _ = run_command("run state --max-failures 1", input: subscribe("a") + events("e1"))
    expect counts() == outcome
  })
}

test "a backlog is given up once its endpoint has taken nothing for three days" with scenarios {
  with_courier(() => {
    reply_with("a", [500; 80])
    input = subscribe("a") + events("e1 e2")
    courier = start_command("run state --probe-every 1h", piped_input: input)
    wait(72h, jumps: 1000)  // With few jumps of the clock, the probes would be late.
    expect counts() == "0 0 2"
    expect courier.wait_for_exit(1h) == 0 and counts() == "0 2 0"
  })
}

test "--give-up-after sets how long a backlog is kept for an endpoint that fails" with scenarios {
  with_courier(() => {
    command = "run state --give-up-after 400ms --first-delay 200ms --probe-every 200ms"
    expect_answers(command, "0 delivered, 3 abandoned, 0 pending", [
      (subscribe("b", "http://10.0.0.1/a"), done),
      (events("e1"), accepted(1)),
      (events("e2"), accepted(1)),
      (events("e3"), accepted(1)),
    ])

    expect ["e1", "e2", "e3"].all(id => history_of(id, "reason") == `"expired"`)
  })
}

test "a private address is never called" with scenarios {
  with_courier(() => {
    private = url_of("a").replace("127.0.0.1", "localhost")
    result =
      run_command("run state --max-failures 1", input: subscribe("a", private) + events("e1"))
    expect result.stderr.ends_with("0 delivered, 1 abandoned, 0 pending\n") and events_at("a") == ""
  })
}

test "an endpoint that hangs or is down doesn't hold up another" with scenarios {
  with_courier(() => {
    input = subscribe("a") + subscribe("b") + events("e1 e2 e3")
    set_peer("a", each(:stall, :down, :drop))
    result = run_command("run state --max-failures 1", input: input)
    expect result.stderr.ends_with("3 delivered, 3 abandoned, 0 pending\n")
    expect gaps_at("b") == [0, 0]
  })
}

test "no more posts are in flight than there are places" with scenarios {
  with_courier(() => {
    input = subscribe("a") + subscribe("b") + events("e1")
    for endpoint in ["a", "b"] {
      Peers.scripts[endpoint] = Deque.of([FakeResponse { delay_ms: 5000 }])
    }

    (places, seconds_apart) = each((1, 5), (2, 0))
    expect run_command("run state --max-in-flight {places}", input: input).exit_code == 0
    expect (Peers.received[1].at - Peers.received[0].at).seconds() == seconds_apart
  })
}

test "more places than the worker can have are refused" with scenarios {
  with_courier(() => {
    result = run_command("run state --max-in-flight {each("65536", "9223372036854775807")}")
    expect result.exit_code == 2 and result.stderr.contains("--max-in-flight")
  })
}

test "the worker says so if it can't open enough files for its places" with scenarios {
  with_courier(() => {
    // The simulated machine allows 8,192.
    cut = "--max-in-flight is cut to 1632, for a limit of 8192 open files"
    expect run_command("run state --max-in-flight 1633").stderr.contains(cut)
    expect not run_command("run state --max-in-flight 1632").stderr.contains("--max-in-flight")
  })
}
