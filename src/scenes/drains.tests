// Stopping a worker in good order, and starting the next.
import server/scenarios { FakeResponse, Peers, move_clock, run_command, start_command, wait }
import ../main { with_courier }
import ./helpers/customers { Customers, events_at, gaps_at, reply_with }
import ./helpers/lines { drain, events, subscribe }

with Peers = Customers {}

test "a drain finishes the post in flight, and saves the rest for the next run" with scenarios {
  with_courier(() => {
    Peers.scripts["a"] = Deque.of([FakeResponse { delay_ms: 5000 }])
    courier = start_command("run state")
    courier.type_text(subscribe("a") + events("e1 e2 e3"))
    wait(1s)
    match each("line", "term", "int") {
      "line" => courier.type_text(drain)
      "term" => courier.signal(:term)
      else => courier.signal(:int)
    }

    expect courier.wait_for_exit(5s) == 0 and events_at("a") == "e1"
    expect courier.stderr().ends_with("1 delivered, 0 abandoned, 2 pending\n")

    expect run_command("run state", input: events("e4")).exit_code == 0
    expect events_at("a") == "e1 e2 e3 e4"
  })
}

test "a drain is answered, along with what came before it" with scenarios {
  with_courier(() => {
    result = run_command("run state", input: subscribe("a") + events("e1") + drain)
    expect result.exit_code == 0 and result.stdout.lines().size == 3
    expect result.stderr.ends_with("0 delivered, 0 abandoned, 1 pending\n")
  })
}

test "an endpoint stays paused through a drain and a restart" with scenarios {
  with_courier(() => {
    reply_with("a", [500])
    courier = start_command("run state --pause-after 1", piped_input: subscribe("a") + events("e1"))
    wait(1m)
    courier.signal(:term)
    expect courier.wait_for_exit(1s) == 0
    expect run_command("run state").exit_code == 0 and gaps_at("a") == [300]
  })
}

test "the worker drains and fails if nobody takes its answers" with scenarios {
  with_courier(() => {
    courier = start_command("run state")
    courier.close_output()
    courier.type_text(subscribe("a") + events("e1 e2") + each("", drain))
    expect courier.wait_for_exit(1m) == 1
    expect run_command("run state").exit_code == 0 and events_at("a") == "e1 e2"
  })
}

test "a second worker can't use the same folder" with scenarios {
  with_courier(() => {
    first = start_command("run state")
    wait(1s)
    expect run_command("run state").exit_code == 1 and first.exit_code() is none
  })
}

test "setting the date back doesn't stall an endpoint, during a run or between two" with scenarios {
  with_courier(() => {
    reply_with("a", [500, 500])
    courier = start_command("run state --pause-after 1", piped_input: subscribe("a") + events("e1"))
    wait(1m)
    move_clock(-1000h)
    wait(5m)
    expect events_at("a") == "e1 e1"

    courier.signal(:term)
    expect courier.wait_for_exit(1s) == 0
    next = start_command("run state", piped_input: "")
    expect next.wait_for_exit(4m) is none and next.wait_for_exit(2m) == 0
    expect events_at("a") == "e1 e1 e1"
  })
}
