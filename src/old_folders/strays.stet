// In a folder from before moves, a subscription's deliveries were left behind when it changed its
// address or was removed. These strays are dealt with as a worker starts, so that nothing else has
// to expect them. README.md, in this folder, lists the kinds of old folder.
import ../endpoints { Key }
import ../ledger { Change, Ledger, Move }
import ../subscriptions { Owner }

// Returns the changes that move each stray to its subscription's address, or abandon it if there's
// none. No post may be in flight.
pub fn changes(saved: Ledger, now: Moment) -> List<Change> {
  claim every change in result { change is :moved(_, _) | :abandoned(_, _, _) }

  var made = List<Change>()
  for owner, keys in pending_with_strays(saved) {
    if saved.subscriptions.find(owner.account, owner.id) is some(subscription) {
      for move in moves_to(subscription.url, keys, saved) { made.push(:moved(move, now)) }
    } else {
      urls = Set.of(keys.map(key => saved.deliveries[key].url))
      for url in urls { made.push(:abandoned(owner, url, now)) }
    }
  }

  made
}

// Returns all the pending deliveries of each subscription that has a stray, oldest event first.
fn pending_with_strays(saved: Ledger) -> Map<Owner, List<Key>> {
  var found = Map<Owner, List<Key>>()
  for key, delivery in saved.deliveries {
    if delivery.status is not :pending { continue }
    account = saved.events[key.event].event.account
    if saved.subscriptions.find(account, key.subscription)?.url != delivery.url {
      found[saved.owner_of(key)] = []
    }
  }

  if found.is_empty() { return found }
  for key, delivery in saved.deliveries {
    if delivery.status is :pending and edit found.get(saved.owner_of(key)) is some(keys) {
      keys.push(key)
    }
  }

  for _, edit keys in found { keys.sort_by_int(key => saved.deliveries[key].number) }

  found
}

// Puts each stray ahead of the subscription's deliveries that were queued after it. None goes ahead
// of one that this endpoint has already been tried with, since that hasn't been given up.
fn moves_to(to: Str, keys: [Key], saved: Ledger) -> List<Move> {
  queued = keys
    .filter(key => not is_being_retried(saved, key, to))
    .sorted_by(key => saved.deliveries[key].since)

  var moves = List<Move>(), placed = 0
  for run in queued.chunks_by(key => saved.deliveries[key].url[..]) {
    from = saved.deliveries[run[0]].url
    if from != to {
      moves.push(Move { batch: :only(Set.of(run)), from, to })
    } else {
      for edit move in moves[placed..] { move.ahead_of = run[0] }
      placed = moves.size
    }
  }

  moves
}

fn is_being_retried(saved: Ledger, key: Key, url: Str) -> Bool {
  delivery = saved.deliveries[key]
  saved.endpoints.get(url)?.backlog.first() == key
    and delivery.attempts.any(attempt => attempt.at >= delivery.since)
}
