// Each event counts its deliveries, so that it can be forgotten with the last of them.
import ./endpoints { Key }
import ./ledger { Accepted, Delivery }

spec fn count_for(id: Str, keys: [Key]) -> Int { keys.count(key => key.event == id) }

pub spec fn is_tallied(events: Map<Text, Accepted>, deliveries: Map<Key, Delivery>) -> Bool {
  every id: Text {
    if events.get(id) is some(accepted) { accepted.deliveries == count_for(id, deliveries.keys()) }
  }
}

// Returns how many deliveries each event has, by its position in `events`.
pub fn tally(events: Map<Text, Accepted>, deliveries: Map<Key, Delivery>) -> List<Size> {
  claim result.size == events.size
  claim every id: Text {
    if events.position(id) is some(at) { result[at] == count_for(id, deliveries.keys()) }
  }

  claim never panics

  var counts = List.filled(events.size, Size(0))
  for done in 0..deliveries.size {
    invariant every id: Text {
      if events.position(id) is some(at) { counts[at] == count_for(id, deliveries.keys()[..done]) }
    }

    if events.position(deliveries.key_at(done).event) is some(at) { counts[at] += 1 }
  }

  counts
}

// Tests that rule in one pass, for a snapshot that's being read.
pub fn check_tallies(events: Map<Text, Accepted>, deliveries: Map<Key, Delivery>) -> Bool {
  claim result == is_tallied(events, deliveries)
  claim never panics

  counts = tally(events, deliveries)
  for at, count in counts {
    if events.value_at(at).deliveries != count { return false }
  }

  true
}
