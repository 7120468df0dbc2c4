// Where recovered deliveries go in a backlog.
import ./endpoints { Key }
import ./ledger { Accepted }

// Returns a number that's higher for an event that was accepted later. A time wouldn't do, since
// many events share one, and the date can be set back.
pub fn arrival(key: Key, events: Map<Text, Accepted>) -> Int {
  events.get(key.event)?.number else panic("a delivery's event is in the history")
}

pub spec fn rank(key: Key, events: Map<Text, Accepted>) -> Int {
  events.get(key.event)?.number else -1
}

pub spec fn is_in_order(keys: [Key], events: Map<Text, Accepted>) -> Bool {
  every i in 1..keys.size { rank(keys[i - 1], events) <= rank(keys[i], events) }
}

pub spec fn merged(waiting: [Key], lost: [Key], events: Map<Text, Accepted>) -> [Key] {
  claim result.size == waiting.size + lost.size
  claim every key: Key {
    result.count_of(key) == waiting.count_of(key) + lost.count_of(key)
  }

  first = waiting.first() else return lost
  next = lost.first() else return waiting
  if rank(next, events) < rank(first, events) {
    [next] + merged(waiting, lost[1..], events)
  } else {
    [first] + merged(waiting[1..], lost, events)
  }
}

// The same, except that the first of the backlog may be passed over.
pub spec fn merged_behind(
  backlog: [Key],
  keeps_first: Bool,
  lost: [Key],
  events: Map<Text, Accepted>,
) -> [Key] {
  if keeps_first and backlog.size > 0 {
    [backlog[0]] + merged(backlog[1..], lost, events)
  } else {
    merged(backlog, lost, events)
  }
}

pub proof fn order_is_kept(waiting: [Key], lost: [Key], events: Map<Text, Accepted>) {
  require is_in_order(waiting, events), is_in_order(lost, events)
  claim is_in_order(merged(waiting, lost, events), events)

  if waiting.size == 0 or lost.size == 0 { return }
  if rank(lost[0], events) < rank(waiting[0], events) {
    order_is_kept(waiting, lost[1..], events)
  } else {
    order_is_kept(waiting[1..], lost, events)
  }
}

// Whatever picks out what was waiting, and none of what was lost, finds it in the same order.
pub proof fn others_keep_order(
  waiting: [Key],
  lost: [Key],
  events: Map<Text, Accepted>,
  was_waiting: fn(Key) -> Bool,
) {
  require every key in waiting { was_waiting(key) }, every key in lost { not was_waiting(key) }
  claim merged(waiting, lost, events).filter(was_waiting) == waiting

  if waiting.size == 0 or lost.size == 0 { return }
  if rank(lost[0], events) < rank(waiting[0], events) {
    others_keep_order(waiting, lost[1..], events, was_waiting)
  } else {
    others_keep_order(waiting[1..], lost, events, was_waiting)
  }
}

// Puts each of `lost` just ahead of the first of `waiting` whose event was accepted later, or else
// at the end. `lost` is in the order in which its events were accepted, and `waiting` needn't be.
pub fn merge(take waiting: List<Key>, lost: [Key], events: Map<Text, Accepted>) -> List<Key> {
  claim result == merged(old waiting, lost, events)

  spec all = waiting
  var joined = List<Key>(), placed = 0
  for at, key in take waiting {
    invariant joined + merged(all[at..], lost[placed..], events) == merged(all, lost, events)

    while placed < lost.size and arrival(lost[placed], events) < arrival(key, events) {
      invariant joined + merged(all[at..], lost[placed..], events) == merged(all, lost, events)

      joined.push(lost[placed])
      placed += 1
    }

    joined.push(key)
  }

  joined.extend(lost[placed..])
  joined
}
