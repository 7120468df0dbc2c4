// What `status` and `history` print.
import json
import server/scenarios { CommandResult, Peers, remove_file, run_command, start_command, wait }
import ../main { with_courier, with_early_snapshots }
import ./helpers/commands { counts, listed }
import ./helpers/customers { Customers, reply_with, url_of }
import ./helpers/lines { events, subscribe }

with Peers = Customers {}

test "the status and the history can be read while the worker runs" with scenarios {
  with_courier(() => {
    expect run_command("status state")
      == CommandResult { exit_code: 1, stderr: "courier: no worker has run in state\n" }

    reply_with("a", [200, 410])
    start_command("run state").type_text(subscribe("a") + events("e1 e2 e3"))
    wait(1m)
    expect counts() == "1 1 1" and run_command("status state").stdout.contains(`"paused"`)
    expect run_command("history state").stdout.lines().size == 3
    expect json.parse(run_command("history state --event e2").stdout).at("reason").text() == "gone"
  })
}

test "the history's options narrow it together" with scenarios {
  with_courier(() => {
    reply_with("a", [200, 410])
    bobs = subscribe("a", url_of("c"), account: "bob") + events("b1", account: "bob")
    start_command("run state")
      .type_text(subscribe("a") + subscribe("b") + events("e1 e2 e3") + bobs)
    wait(1m)
    expect listed("--status pending") == "e3>a" and listed("--status abandoned") == "e2>a"
    expect listed("--subscription a") == "e1>a e2>a e3>a b1>a"
    expect listed("--subscription a --status delivered") == "e1>a b1>a"
    expect listed("--subscription a --status delivered --account ann") == "e1>a"
    expect listed("--status delivered --event e2") == "e2>b"
    expect listed("--status pending --subscription b") == ""
    expect run_command("history state --status lost").exit_code == 2
  })
}

test "a folder that lacks one of the journal's files isn't called unused" with scenarios {
  with_early_snapshots(() => {
    // A snapshot changes which of the two holds the ledger.
    for id in ["e1", "e2"].first_items(each(1, 2)) {
      large = events(id, payload: json.quote(id.repeat(3000)))
      expect run_command("run state", input: large).exit_code == 0
    }

    (command, lost) = (each("status state", "history state"), each("journal.0", "journal.1"))
    remove_file("state/{lost}")
    expect run_command(command)
      == CommandResult { exit_code: 1, stderr: "courier: {lost} is missing from state\n" }

    for name in ["journal.0", "journal.1"] { remove_file("state/{name}") }
    expect run_command(command)
      == CommandResult { exit_code: 1, stderr: "courier: no worker has run in state\n" }
  })
}

test "there's no history of a folder that doesn't exist" with scenarios {
  with_courier(() => {
    expect run_command("history nowhere")
      == CommandResult { exit_code: 1, stderr: "courier: no worker has run in nowhere\n" }
  })
}
