// All that the worker has to remember. It only changes by `apply`, so applying the saved changes
// again brings it back.
part upgrades
part ledger/applying
part ledger/accepting
part ledger/posting
part ledger/moving
part ledger/recovering
part ledger/revising

import bytes { Bytes }
import ./aging { Aging }
import ./backlogs { backlog_at, check_backlogs, each_waits_once, is_pending_at }
import ./endpoints { Endpoint, Key, with_inserted }
import ./holds { Holds }
import ./merging { arrival, is_in_order, merged_behind, rank }
import ./pacing { Pace, Reply, Status, Wait }
import ./protocol { Receipt }
import ./subscriptions { Event, Owner, Subscription, Subscriptions }
import ./tallies { check_tallies, is_tallied }

pub data Accepted is Bytes {
  event: Event,
  at: Moment,
  number: Size = 0,
  deliveries: Size = 0,  // how many of its deliveries are in the history
}

pub data Attempt is Bytes { at: Moment, reply: Reply }

pub data Delivery is Bytes {
  url: Text,
  status: Status = :pending,
  since: Moment,       // when it got that status
  failures: Size = 0,  // since it was last resent
  resends: Size = 0,
  attempts: List<Attempt> = [],
  number: Size = 0,
}

// How a post ended, and what that made of its delivery and its endpoint.
pub data Outcome is Bytes { reply: Reply, status: Status, pace: Pace }

// Which of a backlog's deliveries a change is for. It's never for one that's being posted.
pub type Batch = all_of(Owner) | only(Set<Key>)

// The deliveries keep their order, and go ahead of the one that's named, or else at the end.
pub data Move is Bytes { batch: Batch, from: Text, to: Text, ahead_of: Key? = none }

// What's done with a delivery whose subscription left during its post, unless that ends in a 2xx.
pub type Fate = move | abandon

// A change holds what was decided, so that other options at the next start can't alter the past.
pub type Change =
  | subscribed(Subscription)
  | unsubscribed(account: Text, id: Text)
  | accepted(Event, targets: Map<Text, Text>, at: Moment)
  | started(url: Text, at: Moment)
  | finished(url: Text, Outcome, at: Moment)
  | expired(url: Text, at: Moment)
  | resent(Key, url: Text, at: Moment)
  | wait_restarted(url: Text, at: Moment)
  | forgot(before: Moment)
  | moved(Move, at: Moment)
  | abandoned(Owner, url: Text, at: Moment)
  | left_post(Owner, Fate)
  | held(Owner, url: Text, at: Moment)
  | released(Owner, url: Text, at: Moment)
  | recovered(List<Key>, url: Text, at: Moment)
  | skipped(Key, at: Moment)
  | keep_set(Wait)
  | answered(id: Text, Receipt)

pub Change is Bytes { is_saved = true }

// The change doesn't fit the ledger as it is.
pub data Impossible {}

pub type Ledger {
  pub readonly subscriptions: Subscriptions = Subscriptions.new(),
  pub readonly events: Map<Text, Accepted> = Map(),
  pub readonly deliveries: Map<Key, Delivery> = Map(),
  pub readonly endpoints: Map<Text, Endpoint> = Map(),
  // How many pairs of an event and a matching subscription there have ever been.
  pub readonly matched: Size = 0,
  // What has left the history, and the time that it was last cut back to.
  forgotten_delivered: Size = 0,
  forgotten_abandoned: Size = 0,
  pub readonly forgotten_before: Moment = Moment.epoch(),
  // The subscriptions that have left an address while a post to it was in flight, until it ends.
  pub readonly left_posts: Map<Owner, Fate> = Map(),
  pub readonly holds: Holds = Holds.new(),
  // Events, deliveries and endpoints are numbered as they're added. Only that says which came
  // first, since a removal reorders a Map.
  last_number: Size = 0,
  pub readonly keep: Wait = 72h,  // how long a delivery stays in the history once it has ended
  pub readonly receipts: Map<Text, Receipt> = Map(),  // by `request_id`
  pub readonly aging: Aging = Aging.new(),
}
  // Each pair has one record, and so one status, until it's forgotten.
  claim @matched == @deliveries.size + @forgotten_delivered + @forgotten_abandoned
  claim every key, _ in @deliveries { @events.has(key.event) }
  claim every id, accepted in @events { accepted.event.id == id }
  claim is_tallied(@events, @deliveries)
  claim check_tallies(@events, @deliveries)  // the same, in a form that a reader can test

  // As many are waiting at the endpoints as are counted as pending.
  claim @deliveries.values().count(delivery => delivery.status is :pending)
    == @endpoints.values().sum(endpoint => endpoint.backlog.size)

  // Each pending delivery waits exactly once, in its own endpoint's backlog, and nothing else
  // waits.
  claim each_waits_once(@deliveries, @endpoints)
  claim check_backlogs(@deliveries, @endpoints)  // the same, in a form that a reader can test

pub Ledger is Bytes {
  is_saved = true
  version = 2
  fn upgrade(take old: LedgerV1) -> Ledger { old.upgraded() }
}

pub fn Ledger.new() -> Ledger { Ledger {} }

fn count_up(edit last: Size) -> Size {
  last += 1
  last
}

// Returns the endpoint at this address, which is added if it's new. That uses up a number even if
// it isn't, which is harmless, since numbers are only ever compared. It takes two fields, and not
// the ledger, because it's called midway through a change, when the ledger's claims don't hold.
fn endpoint_for(
  edit endpoints: Map<Text, Endpoint>,
  url: Str,
  edit last_number: Size,
  now: Moment,
) -> edit Endpoint {
  endpoints.get_or_insert(url, Endpoint.new(now, count_up(edit last_number)))
}

pub fn Ledger.owner_of(self, key: Key) -> Owner {
  Owner { account: @events[key.event].event.account, id: key.subscription }
}

// Returns the positions in `deliveries`, in the order in which those were added.
pub fn Ledger.oldest_first(self) -> List<Int> {
  var positions = List.filled_by(@deliveries.size, at => at)
  positions.sort_by_int(at => @deliveries.value_at(at).number)
  positions
}

// Returns whether this delivery has to wait for its subscription's post to an address that it left.
pub fn Ledger.waits_for_left_post(self, key: Key) -> Bool {
  not @left_posts.is_empty() and @left_posts.has(@owner_of(key))
}

pub fn belongs_to(key: Key, owner: Owner, events: Map<Text, Accepted>) -> Bool {
  key.subscription == owner.id and events.get(key.event)?.event.account == owner.account
}

pub data Counts { pending: Size = 0, delivered: Size = 0, abandoned: Size = 0 }

pub fn Ledger.counts(self) -> Counts {
  claim result.pending + result.delivered + result.abandoned == @matched
  claim result.pending == @endpoints.values().sum(endpoint => endpoint.backlog.size)

  kept = count_statuses(@deliveries)
  Counts {
    pending: kept.pending,
    delivered: kept.delivered + @forgotten_delivered,
    abandoned: kept.abandoned + @forgotten_abandoned,
  }
}

fn count_statuses(deliveries: Map<Key, Delivery>) -> Counts {
  claim result.pending + result.delivered + result.abandoned == deliveries.size

  Counts {
    pending: deliveries.count((_, delivery) => delivery.status is :pending),
    delivered: deliveries.count((_, delivery) => delivery.status is :delivered),
    abandoned: deliveries.count((_, delivery) => delivery.status is :abandoned(_)),
  }
}

// The record of their numbers and ages may change with them.
spec fn keeps_all_but_deliveries_and_endpoints(before: Ledger, after: Ledger) -> Bool {
  identical(after, Ledger {
    ..before,
    deliveries: after.deliveries,
    endpoints: after.endpoints,
    last_number: after.last_number,
    aging: after.aging,
  })
}

pub spec fn keeps_post_and_pace(
  before: Map<Text, Endpoint>,
  after: Map<Text, Endpoint>,
  url: Str,
) -> Bool {
  after.get(url)?.in_flight == before.get(url)?.in_flight
    and (not before.has(url) or after.get(url)?.pace == before[url].pace)
}

// This delivery is abandoned with its attempts, and is in no backlog. The others are as they were,
// in the same order, and only an endpoint at which it was first can have another pace.
pub spec fn has_only_skipped(before: Ledger, after: Ledger, key: Key, now: Moment) -> Bool {
  keeps_all_but_deliveries_and_endpoints(before, after)
    and before.deliveries.get(key) is some(was)
    and after.deliveries.get(key) == Delivery { ..was, status: :abandoned(:skipped), since: now }
    and every other: Key {
      other == key or after.deliveries.get(other) == before.deliveries.get(other)
    }
    and every url: Text {
      backlog_at(after.endpoints, url)
        == backlog_at(before.endpoints, url).filter(other => other != key)
    }
    and every url, earlier in before.endpoints {
      after.endpoints.get(url) is some(later)
        and later.in_flight == earlier.in_flight
        and pacing.is_only_cut_short(earlier.pace, later.pace)
        and (earlier.backlog.first() == key or later.pace == earlier.pace)
    }
}

// Gives up a pending delivery, unless it's being posted.
fn Ledger.skip(edit self, key: Key, now: Moment) {
  claim if fails { identical(self, old self) } else { has_only_skipped(old self, self, key, now) }

  delivery = @deliveries.get(key) else fail Impossible {}
  edit endpoint = @endpoints.get(delivery.url) else fail Impossible {}
  if delivery.status is not :pending or endpoint.is_posting(key) { fail Impossible {} }

  endpoint.skip(key, @deliveries, now)
  @aging.add(:delivery(key), now)
  @aging.add_if_idle(delivery.url, endpoint)
  edit skipped = @deliveries[key]
  (skipped.status, skipped.since) = (:abandoned(:skipped), now)
}

// All that was pending, or had ended, been accepted or been answered at or after this time, is
// still there.
pub spec fn keeps_history(earlier: Ledger, later: Ledger, since: Moment) -> Bool {
  every key, was in earlier.deliveries {
    (was.status is not :pending and was.since < since) or later.deliveries.get(key) == was
  }
    and every id, accepted in earlier.events {
      accepted.at < since or later.events.get(id)?.at == accepted.at
    }
    and every id, receipt in earlier.receipts {
      receipt.at < since or later.receipts.get(id) == receipt
    }
}

// Drops the deliveries that ended before this time, and the older receipts, events and healthy
// endpoints that nothing needs any more.
fn Ledger.forget(edit self, before: Moment) {
  claim @counts() == old @counts()
  claim every url: Text {
    backlog_at(@endpoints, url) == backlog_at(old @endpoints, url)
  }

  claim keeps_history(old self, self, before)

  @forgotten_before = before
  while @aging.take_older(before) is some(item) {
    invariant @counts() == old @counts() and keeps_history(old self, self, before)
    invariant every url: Text {
      backlog_at(@endpoints, url) == backlog_at(old @endpoints, url)
        and @is_paused(url) == (old self).is_paused(url)
    }

    match item {
      :delivery(key) => @forget_delivery(key, before)
      :event(id) => @forget_event(id, before)
      :endpoint(url) => @forget_endpoint(url, before)
      :receipt(id) => if @receipts.get(id) is some(receipt) and receipt.at < before {
        @receipts.swap_remove(id)
      }
    }
  }
}

fn Ledger.forget_delivery(edit self, key: Key, before: Moment) {
  claim @counts() == old @counts() and keeps_history(old self, self, before)

  delivery = @deliveries.get(key) else return
  if delivery.status is :pending or delivery.since >= before { return }

  if delivery.status is :delivered { @forgotten_delivered += 1 } else { @forgotten_abandoned += 1 }
  @deliveries.swap_remove(key)
  @events[key.event].deliveries -= 1
  @forget_event(key.event, before)
}

fn Ledger.forget_event(edit self, id: Str, before: Moment) {
  claim keeps_history(old self, self, before)

  accepted = @events.get(id) else return
  if accepted.deliveries > 0 { return }
  prove every key, _ in @deliveries { key.event != id }

  // It's only newer than its deliveries' ends if the date was set back.
  if accepted.at < before { @events.swap_remove(id) } else { @aging.add(:event(id), accepted.at) }
}

fn Ledger.forget_endpoint(edit self, url: Str, before: Moment) {
  endpoint = @endpoints.get(url) else return
  if endpoint.is_idle() and endpoint.pace.next_at < before {
    @endpoints.swap_remove(url)
  } else {
    @aging.add_if_idle(url, endpoint)
  }
}
