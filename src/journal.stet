// Keeps the ledger on disk, as a snapshot and the changes that were made since.
import backoff
import bytes
import error
import io
import system
import server/wal
import ./ledger { Change, Ledger }

const log_name = "journal"

// A record's first byte says which kind it is.
const snapshot_mark: u8 = 'S'
const changes_mark: u8 = 'C'

// How much the journal has to grow before a snapshot is written.
pub const usual_snapshot_bytes = 4 << 20

pub unique type Journal { log: wal.BlockingLog }

// Creates the folder if it's missing, and keeps other workers out of it.
pub fn open(folder: Path, snapshot_bytes: Int) -> (Journal, Ledger) {
  var saved = Ledger.new()
  var log = wal.open_blocking(folder, log_name, record => replay(edit saved, record))

  // After a crash, what was replayed is only safe once it has been copied. Until then an event
  // mustn't be answered as a duplicate, which takes no write that could fail.
  if not log.is_ok() {
    fail error.other("the journal in {folder.display()} can't be recovered now")
  }

  log.set_checkpoint_size(snapshot_bytes)
  (Journal { log }, saved)
}

// Reads the ledger without changing anything, even while a worker is running.
pub fn read(folder: Path) -> Ledger {
  // The read is busy if the worker takes a snapshot meanwhile.
  backoff.retry(should_retry: e => e.cause is :busy, () => {
    var saved = Ledger.new()
    wal.read(folder, log_name, record => replay(edit saved, record))
    saved
  }) catch error.Error { cause: :missing, .. } {
    fail what_is_missing(folder)
  }
}

// The log is two files, and `wal.read` fails alike whether one is missing or both are.
fn what_is_missing(folder: Path) -> error.Error {
  match ["{log_name}.0", "{log_name}.1"].filter(name => not io.exists("{folder}/{name}")) {
    [name] => error.other("{system.unquoted_line(name)} is missing from {folder.display()}")
    else => error.other("no worker has run in {folder.display()}")
  }
}

fn replay(edit saved: Ledger, record: [u8]) -> Bool {
  match record.first() else return false {
    journal.snapshot_mark => saved = bytes.try_decode<Ledger>(record[1..]) else return false
    journal.changes_mark => {
      changes = bytes.try_decode<List<Change>>(record[1..]) else return false
      for change in changes {
        saved.apply(change) catch _ { return false }
      }
    }
    else => return false
  }

  true
}

// Saves all of the changes or none, and returns once they would survive a power cut. `current` is
// the ledger with those changes applied.
pub fn Journal.save(edit self, changes: List<Change>, current: Ledger) {
  claim if succeeds and changes.size > 0 { wal.BlockingLog.append returned _ }

  if changes.is_empty() { return }
  @log.append([changes_mark] + bytes.encode(changes))
  @log.checkpoint_if_due(put => put([snapshot_mark] + bytes.encode(current)))
}
