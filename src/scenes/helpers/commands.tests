// Runs courier's commands on the folder "state", and reads what they print.
import json
import server/scenarios { FakeResponse, Peers, power_loss, run_command, start_command, wait }
import ./customers { Customers, events_at }
import ./lines { done, events, subscribe }

with Peers = Customers {}

// Returns the counts that the status command prints, as "delivered abandoned pending".
pub fn counts() -> Text {
  status = json.parse(run_command("status state").stdout)
  ["delivered", "abandoned", "pending"].map(name => "{status.at(name).int()}").join(" ")
}

// Returns each delivery that `history` prints with these options, as "event>subscription".
pub fn listed(options: Str) -> Text {
  result = run_command("history state {options}")
  expect result.exit_code == 0
  result.stdout.lines()
    .map(line => {
      delivery = json.parse(line)
      "{delivery.at("event").text()}>{delivery.at("subscription").text()}"
    })
    .join(" ")
}

// Returns the JSON of one field in the history of an event that has one delivery.
pub fn history_of(id: Str, field: Str) -> Text {
  json.parse(run_command("history state --event {id}").stdout).at(field).json()
}

// This worker gives an event up at its first failure.
pub const run_with_one_try = "run state --max-failures 1 --first-delay 1ms"

// Runs a worker on these lines until it exits. Checks each answer, and the counts that are left.
pub fn expect_answers(command: Str, left: Str, exchanges: List<(Text, Text)>) {
  input = exchanges.map(((line, _)) => line).join("")
  result = run_command(command, input: input)
  expect result.stdout == exchanges.map(((_, answer)) => "{answer}\n").join("")
  expect result.exit_code == 0 and result.stderr.ends_with("{left}\n")
}

// Sends this line while e0 is being posted and e1 waits, and has the post end with this status. For
// none, the power fails first.
pub fn change_in_flight(line: Str, ending: Int?) {
  Peers.scripts["a"] = Deque.of([FakeResponse { status: ending else 200, delay_ms: 5000 }])
  command = "run state --max-failures 1"
  courier = start_command(command)
  courier.type_text(subscribe("a") + events("e0 e1"))
  wait(1s)
  courier.type_text(line)
  courier.close_input()
  wait(1s)
  expect courier.stdout().lines()[3..] == [done] and Peers.received.size == 1

  if ending is none {
    power_loss()
    expect run_command(command).exit_code == 0
  } else {
    expect courier.wait_for_exit(4s) == 0
  }

  expect events_at("a") == "e0"
}
