// courier run|status|history FOLDER
//
// Reads subscriptions and events on standard input, and posts each event to the endpoints that
// want it. README.md has the details.
import cli
import error
import io
import sockets
import unix { Process }
import ./journal
import ./pacing { Count, Policy, Wait }
import ./reports { Filter }
import ./worker

claim never uses network except [worker.post]

// Posts events to customers' endpoints, in order.
data Courier { command: Command }

type Command =
  | run(folder: cli.File, Run)  // deliver the events on standard input, and those saved in FOLDER
  | status(folder: cli.File)  // print the counts, and how each endpoint is doing
  | history(folder: cli.File, Filter)  // print each delivery and its attempts

// Each place has a task of its own from the start, so a huge number would use up the memory.
type Places = Count where it <= 65_535

data Run {
  timeout: Wait = 10s,          // how long an endpoint has to reply
  first_delay: Wait = 1s,       // the wait after one failure, which then doubles
  pause_after: Count = 5,       // how many failures in a row pause an endpoint
  probe_every: Wait = 5m,       // the wait between probes of a paused endpoint
  max_failures: Count = 100,    // how often a delivery may fail before it's given up
  give_up_after: Wait = 72h,    // how long to keep a backlog for an endpoint that takes nothing
  keep: Wait?,                  // how long history is kept (as last given, or 72h, by default)
  max_in_flight: Places = 256,  // how many endpoints to post to at once
}

Courier is cli.Cli { command as "COMMAND" }

// A post tries up to four of its host's addresses at once, while it looks up more. The spare files
// are for the journal, the standard streams and the runtime.
const files_per_post = 5
const spare_files = 32

// A post that can't open a connection looks just like one to an endpoint that's down, and would
// count against that endpoint. So there are never more places than the open files allow for.
fn usable_places(wanted: Count) -> Count {
  :ok(files, _) = Process.resource_limit(:files) else return wanted
  most = Count.of((files - spare_files) / files_per_post)
    else fail error.other("a limit of {files} open files is too low (see ulimit -n)")
  if most < wanted {
    Log.line("--max-in-flight is cut to {most}, for a limit of {files} open files (see ulimit -n)")
  }

  min(wanted, most)
}

fn run(folder: Path, options: Run, snapshot_bytes: Int) {
  policy = Policy {
    timeout: options.timeout,
    first_delay: options.first_delay,
    pause_after: options.pause_after,
    probe_every: options.probe_every,
    max_failures: options.max_failures,
    give_up_after: options.give_up_after,
  }

  places = usable_places(options.max_in_flight)
  counts = sockets.receive_signals([:term, :int], signals => {
    worker.run(folder, policy, places, options.keep, snapshot_bytes, signals)
  })

  Log.line("{counts.delivered} delivered, {counts.abandoned} abandoned, {counts.pending} pending")
}

fn carry_out(command: Command, snapshot_bytes: Int) {
  match command {
    :run(folder, options) => run(folder.path(), options, snapshot_bytes)
    :status(folder) => Console.print(reports.status(journal.read(folder.path())))
    :history(folder, only) => {
      saved = journal.read(folder.path())
      io.with_stdout(add => reports.history(saved, only, line => add(line)))
    }
  }
}

// Tests pass a small `snapshot_bytes`, so that a short run writes snapshots.
fn run_courier(snapshot_bytes: Int) -> u8 {
  courier = cli.read<Courier>("courier") catch e { return cli.report(e) }
  carry_out(courier.command, snapshot_bytes) catch e { return io.report(1, "courier: {e}") }
  0
}

fn main() -> u8 { run_courier(journal.usual_snapshot_bytes) }
