// Where recovered deliveries go in a backlog.
import ./endpoints { Key }
import ./ledger { Accepted }

// Returns a number that's higher for an event that was accepted later. A time wouldn't do, since
// many events share one, and the date can be set back.
pub fn arrival(key: Key, events: Map<Text, Accepted>) -> Int {
  events.position(key.event) else panic("a delivery's event is in the history")
}

// Puts each of `lost` just ahead of the first of `waiting` whose event was accepted later, or else
// at the end. `lost` is in the order in which its events were accepted, and `waiting` needn't be.
pub fn merge(take waiting: List<Key>, lost: [Key], events: Map<Text, Accepted>) -> List<Key> {
  var joined = List<Key>(), placed = 0
  for key in take waiting {
    while placed < lost.size and arrival(lost[placed], events) < arrival(key, events) {
      joined.push(lost[placed])
      placed += 1
    }

    joined.push(key)
  }

  joined.extend(lost[placed..])
  joined
}
