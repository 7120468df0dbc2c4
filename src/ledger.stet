// All that the worker has to remember. It only changes by `apply`, so applying the saved changes
// again brings it back. This file has the saved types and what the parts share. Each part has one
// kind of change, with the spec functions that describe it.
part ledger/applying
part ledger/accepting
part ledger/posting
part ledger/moving
part ledger/recovering
part ledger/revising
part ledger/skipping
part ledger/forgetting
part old_folders/unnumbered

import bytes { Bytes }
import ./aging { Aging }
import ./backlogs { backlog_at, check_backlogs, each_waits_once, is_pending_at }
import ./endpoints { Endpoint, Key, with_inserted }
import ./holds { Holds }
import ./merging { arrival, is_in_order, merged_behind, rank }
import ./pacing { Pace, Reply, Status, Wait }
import ./protocol { Receipt }
import ./subscriptions { Event, Owner, Subscription, Subscriptions }
import ./tallies { check_tallies, is_tallied }

// A `number` says in which order things were added (see `Ledger.last_number`). It's always given,
// and only has a default so that a snapshot from before numbering can be read and then numbered.
pub data Accepted is Bytes {
  event: Event,
  at: Moment,
  number: Size = 0,
  deliveries: Size = 0,  // how many of its deliveries are in the history
}

pub data Attempt is Bytes { at: Moment, reply: Reply }

pub data Delivery is Bytes {
  url: Text,
  status: Status = :pending,
  since: Moment,       // when it got that status
  failures: Size = 0,  // since it was last resent
  resends: Size = 0,
  attempts: List<Attempt> = [],
  number: Size = 0,  // as in Accepted
}

// How a post ended, and what that made of its delivery and its endpoint.
pub data Outcome is Bytes { reply: Reply, status: Status, pace: Pace }

// Which of a backlog's deliveries a change is for. It's never for one that's being posted.
pub type Batch = all_of(Owner) | only(Set<Key>)

// The deliveries keep their order, and go ahead of the one that's named, or else at the end.
pub data Move is Bytes { batch: Batch, from: Text, to: Text, ahead_of: Key? = none }

// What's done with a delivery whose subscription left during its post, unless that ends in a 2xx.
pub type Fate = move | abandon

// A change holds what was decided, so that other options at the next start can't alter the past.
pub type Change =
  | subscribed(Subscription)
  | unsubscribed(account: Text, id: Text)
  | accepted(Event, targets: Map<Text, Text>, at: Moment)
  | started(url: Text, at: Moment)
  | finished(url: Text, Outcome, at: Moment)
  | expired(url: Text, at: Moment)
  | resent(Key, url: Text, at: Moment)
  | wait_restarted(url: Text, at: Moment)
  | forgot(before: Moment)
  | moved(Move, at: Moment)
  | abandoned(Owner, url: Text, at: Moment)
  | left_post(Owner, Fate)
  | held(Owner, url: Text, at: Moment)
  | released(Owner, url: Text, at: Moment)
  | recovered(List<Key>, url: Text, at: Moment)
  | skipped(Key, at: Moment)
  | keep_set(Wait)
  | answered(id: Text, Receipt)

pub Change is Bytes { is_saved = true }

// The change doesn't fit the ledger as it is.
pub data Impossible {}

pub type Ledger {
  pub readonly subscriptions: Subscriptions = Subscriptions.new(),
  pub readonly events: Map<Text, Accepted> = Map(),
  pub readonly deliveries: Map<Key, Delivery> = Map(),
  pub readonly endpoints: Map<Text, Endpoint> = Map(),
  // How many pairs of an event and a matching subscription there have ever been.
  pub readonly matched: Size = 0,
  // What has left the history, and the time that it was last cut back to.
  forgotten_delivered: Size = 0,
  forgotten_abandoned: Size = 0,
  pub readonly forgotten_before: Moment = Moment.epoch(),
  // The subscriptions that have left an address while a post to it was in flight, until it ends.
  pub readonly left_posts: Map<Owner, Fate> = Map(),
  pub readonly holds: Holds = Holds.new(),
  // Events, deliveries and endpoints are numbered as they're added. Only that says which came
  // first, since a removal reorders a Map.
  last_number: Size = 0,
  pub readonly keep: Wait = 72h,  // how long a delivery stays in the history once it has ended
  pub readonly receipts: Map<Text, Receipt> = Map(),  // by `request_id`
  pub readonly aging: Aging = Aging.new(),
}
  // Each pair has one record, and so one status, until it's forgotten.
  claim @matched == @deliveries.size + @forgotten_delivered + @forgotten_abandoned
  claim every key, _ in @deliveries { @events.has(key.event) }
  claim every id, accepted in @events { accepted.event.id == id }
  claim is_tallied(@events, @deliveries)
  claim check_tallies(@events, @deliveries)  // the same, in a form that a reader can test

  // As many are waiting at the endpoints as are counted as pending.
  claim @deliveries.values().count(delivery => delivery.status is :pending)
    == @endpoints.values().sum(endpoint => endpoint.backlog.size)

  // Each pending delivery waits exactly once, in its own endpoint's backlog, and nothing else
  // waits.
  claim each_waits_once(@deliveries, @endpoints)
  claim check_backlogs(@deliveries, @endpoints)  // the same, in a form that a reader can test

pub Ledger is Bytes {
  is_saved = true
  version = 2
  fn upgrade(take old: LedgerV1) -> Ledger { old.upgraded() }
}

pub fn Ledger.new() -> Ledger { Ledger {} }

fn count_up(edit last: Size) -> Size {
  last += 1
  last
}

// Returns the endpoint at this address, which is added if it's new. That uses up a number even if
// it isn't, which is harmless, since numbers are only ever compared. It takes two fields, and not
// the ledger, because it's called midway through a change, when the ledger's claims don't hold.
fn endpoint_for(
  edit endpoints: Map<Text, Endpoint>,
  url: Str,
  edit last_number: Size,
  now: Moment,
) -> edit Endpoint {
  endpoints.get_or_insert(url, Endpoint.new(now, count_up(edit last_number)))
}

pub fn Ledger.owner_of(self, key: Key) -> Owner {
  Owner { account: @events[key.event].event.account, id: key.subscription }
}

// Returns the positions in `deliveries`, in the order in which those were added.
pub fn Ledger.oldest_first(self) -> List<Int> {
  var positions = List.filled_by(@deliveries.size, at => at)
  positions.sort_by_int(at => @deliveries.value_at(at).number)
  positions
}

// Returns whether this delivery has to wait for its subscription's post to an address that it left.
pub fn Ledger.waits_for_left_post(self, key: Key) -> Bool {
  not @left_posts.is_empty() and @left_posts.has(@owner_of(key))
}

pub fn belongs_to(key: Key, owner: Owner, events: Map<Text, Accepted>) -> Bool {
  key.subscription == owner.id and events.get(key.event)?.event.account == owner.account
}

pub data Counts { pending: Size = 0, delivered: Size = 0, abandoned: Size = 0 }

pub fn Ledger.counts(self) -> Counts {
  claim result.pending + result.delivered + result.abandoned == @matched
  claim result.pending == @endpoints.values().sum(endpoint => endpoint.backlog.size)

  kept = count_statuses(@deliveries)
  Counts {
    pending: kept.pending,
    delivered: kept.delivered + @forgotten_delivered,
    abandoned: kept.abandoned + @forgotten_abandoned,
  }
}

fn count_statuses(deliveries: Map<Key, Delivery>) -> Counts {
  claim result.pending + result.delivered + result.abandoned == deliveries.size

  Counts {
    pending: deliveries.count((_, delivery) => delivery.status is :pending),
    delivered: deliveries.count((_, delivery) => delivery.status is :delivered),
    abandoned: deliveries.count((_, delivery) => delivery.status is :abandoned(_)),
  }
}

// The record of their numbers and ages may change with them.
spec fn keeps_all_but_deliveries_and_endpoints(before: Ledger, after: Ledger) -> Bool {
  identical(after, Ledger {
    ..before,
    deliveries: after.deliveries,
    endpoints: after.endpoints,
    last_number: after.last_number,
    aging: after.aging,
  })
}

pub spec fn keeps_post_and_pace(
  before: Map<Text, Endpoint>,
  after: Map<Text, Endpoint>,
  url: Str,
) -> Bool {
  after.get(url)?.in_flight == before.get(url)?.in_flight
    and (not before.has(url) or after.get(url)?.pace == before[url].pace)
}
