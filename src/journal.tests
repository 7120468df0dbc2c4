import system { FakeDisk }
import ./samples { event, start }

with Fs, Disk, FileInfo, FileControl = FakeDisk.new()

// Opens the journal, saves these events one at a time, and returns the ledger.
fn accept_all(ids: [Str], checkpoint_size: Int) -> Ledger {
  var (journal, current) = open("state", checkpoint_size)
  for id in ids {
    changes: List<Change> = [
      :accepted(event(id), Map.of_pairs([("s", id)]), start),
      :started(id, start),
    ]
    for change in changes { current.apply(change) }
    journal.save(changes, current)
  }

  wal.ended(journal.log)
  current
}

test "the ledger comes back after a power cut, with or without a snapshot" {
  saved = accept_all(["a", "b", "c"], each(1, 1 << 20))
  Disk.restart(0)
  expect read("state") == saved and saved.matched == 3
  expect accept_all([], 1) == saved
}

test "a record that can't be understood is refused" {
  var saved = Ledger.new()
  misfit: List<Change> = [:started("nowhere", start)]
  expect not replay(edit saved, each("", "X", "S?", "C?"))
  expect not replay(edit saved, [changes_mark] + bytes.encode(misfit))
}
