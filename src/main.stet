// courier run|status|history FOLDER
//
// Reads subscriptions and events on standard input, and posts each event to the endpoints that
// want it. README.md has the details.
import cli
import io
import sockets
import ./journal
import ./pacing { Count, Policy, Wait }
import ./reports
import ./worker

// Posts events to customers' endpoints, in order.
data Courier { command: Command }

type Command =
  | run(folder: cli.File, Run)  // deliver the events on standard input, and those saved in FOLDER
  | status(folder: cli.File)  // print the counts, and how each endpoint is doing
  | history(folder: cli.File, History)  // print each delivery and its attempts

data Run {
  timeout: Wait = 10s,         // how long an endpoint has to reply
  first_delay: Wait = 1s,      // the wait after one failure, which then doubles
  pause_after: Count = 5,      // how many failures in a row pause an endpoint
  probe_every: Wait = 5m,      // the wait between probes of a paused endpoint
  max_failures: Count = 100,   // how often a delivery may fail before it's given up
  give_up_after: Wait = 72h,   // how long to keep a backlog for an endpoint that takes nothing
  keep: Wait = 72h,            // how long a delivery stays in the history once it has ended
  max_in_flight: Count = 256,  // how many endpoints to post to at once
}

data History {
  account: Text?,  // only this account's
  event: Text?,    // only this event's
}

Courier is cli.Cli { command as "COMMAND" }

fn run(folder: Path, options: Run) {
  policy = Policy {
    timeout: options.timeout,
    first_delay: options.first_delay,
    pause_after: options.pause_after,
    probe_every: options.probe_every,
    max_failures: options.max_failures,
    give_up_after: options.give_up_after,
    keep: options.keep,
  }

  counts = sockets.receive_signals([:term, :int], signals => {
    worker.run(folder, policy, options.max_in_flight, signals)
  })

  Log.line("{counts.delivered} delivered, {counts.abandoned} abandoned, {counts.pending} pending")
}

fn carry_out(command: Command) {
  match command {
    :run(folder, options) => run(folder.path(), options)
    :status(folder) => Console.print(reports.status(journal.read(folder.path())))
    :history(folder, only) => {
      saved = journal.read(folder.path())
      io.with_stdout(add => reports.history(saved, only.account, only.event, line => add(line)))
    }
  }
}

fn main() -> u8 {
  courier = cli.read<Courier>("courier") catch e { return cli.report(e) }
  carry_out(courier.command) catch e { return io.report(1, "courier: {e}") }
  0
}
