// Turns requests, replies and the passing of time into changes to the ledger. It uses no ports. The
// caller has to save the changes before it passes on any answer or call that came with them.
part dispatcher/requests
part dispatcher/subscribing
part dispatcher/sharing
part dispatcher/holding
part dispatcher/publishing
part dispatcher/skipping
part dispatcher/recovering

import ./addresses { Addresses }
import ./backlogs { backlog_at, is_pending_at }
import ./endpoints { Key }
import ./ledger { Change, Delivery, Fate, Ledger, Move, Outcome, belongs_to, is_resent }
import ./merging { arrival, is_in_order }
import ./pacing { Pace, Policy, Reply, Status }
import ./protocol { Answer, Marked, Receipt, Request }
import ./strays
import ./subscriptions { Event, Owner, Subscription, is_index_of }
import ./turns { Turn, Turns }

pub data Call { url: Text, body: Text }

const no_subscription = "no such subscription"
const no_delivery = "the history has no such delivery"

pub type Dispatcher {
  pub readonly ledger: Ledger,
  addresses: Addresses,
  policy: Policy,
  cut_back_to: Moment,  // by the last cut, even if that found nothing and so wasn't saved
  is_draining: Bool = false,
  turns: Turns,  // has one for each backlog, unless it's held or waits for a post that was left
  unsaved: List<Change> = [],
}
  claim is_index_of(@addresses, @ledger.subscriptions)

// Carries on from a saved ledger. A post that was in flight then ends as interrupted. A
// `new_keep` replaces the ledger's `keep`, which is the one in force.
pub fn Dispatcher.new(
  take saved: Ledger,
  policy: Policy,
  max_in_flight: pacing.Count,
  new_keep: pacing.Wait?,
  now: Moment,
) -> Dispatcher {
  // A restart ends no pause.
  claim every url: Text {
    not (old saved).is_paused(url) or result.ledger.is_paused(url)
  }

  claim keeps_holds(old saved, result.ledger)
  claim result.ledger.keep == (new_keep else old saved.keep)

  addresses = saved.subscriptions.addresses()
  var dispatcher = Dispatcher {
    cut_back_to: saved.forgotten_before,
    ledger: saved,
    addresses,
    policy,
    turns: Turns.new(max_in_flight),
  }

  for url in dispatcher.ledger.endpoints.keys() {
    invariant keeps_holds(old saved, dispatcher.ledger) and dispatcher.ledger.keep == old saved.keep

    if dispatcher.ledger.endpoints[url].in_flight is not none {
      dispatcher.finish(url, :interrupted, now)
    }

    // The date has been set back, and the endpoint mustn't sit idle until it catches up.
    if dispatcher.ledger.endpoints[url].pace.decided_at > now {
      dispatcher.change(:wait_restarted(url, now))
    }
  }

  for change in strays.changes(dispatcher.ledger, now) {
    invariant keeps_holds(old saved, dispatcher.ledger) and dispatcher.ledger.keep == old saved.keep

    dispatcher.change(change)
  }

  if new_keep is some(keep) and keep != dispatcher.ledger.keep {
    dispatcher.change(:keep_set(keep))
  }

  for url in dispatcher.ledger.endpoints.keys() { dispatcher.update_turn(url, now) }
  dispatcher
}

// Every change goes through here, so the index of addresses can't fall behind the ledger.
fn Dispatcher.change(edit self, take change: Change) {
  match change {
    :subscribed(subscription) => {
      owner = subscription.owner()
      if @address_of(owner) is some(earlier) { @addresses.remove(earlier, owner) }
      @addresses.add(subscription.url, owner)
    }
    :unsubscribed(account, id) => {
      owner = Owner { account, id }
      if @address_of(owner) is some(earlier) { @addresses.remove(earlier, owner) }
    }
    else => {}
  }

  @ledger.apply(change) catch _ {
    panic("the dispatcher only makes changes that fit the ledger")
  }

  @unsaved.push(change)
}

pub fn Dispatcher.take_unsaved(edit self) -> List<Change> { replace(edit @unsaved, []) }

// Gives the endpoint a turn if it has something to post, and otherwise takes back any that it had.
// A turn is never dated in the past, so that it can't jump ahead of those that are waiting.
fn Dispatcher.update_turn(edit self, url: Str, now: Moment) {
  endpoint = @ledger.endpoints.get(url) else return
  due = endpoint.due_at() else return @turns.withdraw(url)
  if @ledger.holds.is_held(url) or @ledger.waits_for_left_post(endpoint.backlog[0]) {
    return @turns.withdraw(url)
  }

  account = @ledger.events[endpoint.backlog[0].event].event.account
  @turns.add(Turn { url, account, is_failing: endpoint.pace.is_failing(), due: max(due, now) })
}

fn Dispatcher.address_of(self, owner: Owner) -> Text? {
  @ledger.subscriptions.find(owner.account, owner.id)?.url
}

// Returns the subscription whose event is being posted to this address.
fn Dispatcher.poster_at(self, url: Str) -> Owner? {
  @ledger.owner_of(try @ledger.endpoints.get(url)?.in_flight?.key)
}

// Cuts the history back. That takes a write, so it's only done ten times in each `keep`.
pub fn Dispatcher.forget_if_due(edit self, now: Moment) {
  claim ledger.keeps_history(old @ledger, @ledger, now - old @ledger.keep)
  claim keeps_holds(old @ledger, @ledger)

  before = now - @ledger.keep
  if max(before - @cut_back_to, @cut_back_to - before) <= @ledger.keep / 10 { return }
  @cut_back_to = before
  if @ledger.aging.has_older(before) { @change(:forgot(before)) }
}

// Returns when to wake for the next cut, which a tiny `keep` mustn't make a busy loop of.
fn Dispatcher.next_cut(self) -> Moment {
  @cut_back_to + @ledger.keep + max(@ledger.keep / 10, 1s) + 1us
}

// From now on no call is started. Events are still accepted, and wait for the next run.
pub fn Dispatcher.drain(edit self) { @is_draining = true }

pub fn Dispatcher.is_drained(self) -> Bool { @is_draining and @turns.places_taken() == 0 }

// Returns when to call `forget_if_due` and `start_due` next, or none in a drain, which only waits
// for replies.
pub fn Dispatcher.next_due(self) -> Moment? {
  if @is_draining { return none }
  if @turns.next_due() is some(turn) { min(turn, @next_cut()) } else { @next_cut() }
}

// Returns whether no post is in flight, and all that's pending is at held endpoints.
pub fn Dispatcher.is_finished(self) -> Bool { @turns.is_empty() }

pub spec fn is_busy(saved: Ledger, url: Str) -> Bool {
  saved.endpoints.get(url)?.in_flight is not none
}

// Starts every call that's due and has room. Each needs one `record_reply`.
pub fn Dispatcher.start_due(edit self, now: Moment) -> List<Call> {
  claim if old @is_draining { result.is_empty() }

  // Each call takes a place.
  claim @turns.places_taken() == old @turns.places_taken() + result.size

  // A call carries the first delivery in the backlog at its address, and no backlog changes.
  claim every call in result {
    backlog_at(@ledger.endpoints, call.url).first() is some(key)
      and call.body == protocol.body(@ledger.events[key.event].event, key.subscription)
  }

  claim every url: Text {
    backlog_at(@ledger.endpoints, url) == backlog_at(old @ledger.endpoints, url)
  }

  // Its endpoint had no post in flight, and its wait was over.
  claim every call in result {
    (old @ledger.endpoints).get(call.url) is some(endpoint)
      and endpoint.in_flight is none
      and endpoint.pace.next_at <= now
  }

  // None goes to the address of a subscription that's on hold.
  claim every call in result {
    every owner: Owner {
      not is_on_hold(old @ledger, owner)
        or (old @ledger).subscriptions.find(owner.account, owner.id)?.url != call.url
    }
  }

  claim keeps_holds(old @ledger, @ledger)

  // There's exactly one call for each post that the ledger has started.
  claim every url: Text {
    result.count(call => call.url == url)
      == Int(is_busy(@ledger, url)) - Int(is_busy(old @ledger, url))
  }

  var calls = List<Call>()
  if @is_draining { return calls }
  while @turns.start_next(now) is some(url) {
    invariant @turns.places_taken() == old @turns.places_taken() + calls.size
    invariant identical(@ledger.events, old @ledger.events)
    invariant identical(@ledger.holds, old @ledger.holds)
    invariant identical(@ledger.subscriptions, old @ledger.subscriptions)
    invariant every call in calls { not @ledger.holds.is_held(call.url) }
    invariant every address: Text { has_only_started(old @ledger, @ledger, address, now) }
    invariant every address: Text {
      calls.count(call => call.url == address)
        == Int(is_busy(@ledger, address)) - Int(is_busy(old @ledger, address))
    }

    invariant every call in calls {
      is_busy(@ledger, call.url) and not is_busy(old @ledger, call.url)
    }

    invariant every call in calls {
      backlog_at(old @ledger.endpoints, call.url).first() is some(key)
        and call.body == protocol.body((old @ledger.events)[key.event].event, key.subscription)
    }

    calls.push(@start_post(url, now))
  }

  calls
}

// The endpoint at this address is as it was, except that a post may have started once it was due.
spec fn has_only_started(before: Ledger, after: Ledger, url: Str, now: Moment) -> Bool {
  earlier = before.endpoints.get(url) else return not after.endpoints.has(url)
  later = after.endpoints.get(url) else return false
  later.backlog.into_list() == earlier.backlog.into_list()
    and later.pace == earlier.pace
    and (later.in_flight == earlier.in_flight
      or (earlier.in_flight is none and earlier.pace.next_at <= now))
}

fn Dispatcher.start_post(edit self, url: Str, now: Moment) -> Call {
  claim identical(@ledger.events, old @ledger.events)
  claim every address: Text { has_only_started(old @ledger, @ledger, address, now) }
  claim every address: Text {
    is_busy(@ledger, address) == (address == url or is_busy(old @ledger, address))
  }

  claim identical(@ledger.holds, old @ledger.holds) and not @ledger.holds.is_held(url)
  claim identical(@ledger.subscriptions, old @ledger.subscriptions)
  claim result.url == url and not is_busy(old @ledger, url)
  claim backlog_at(@ledger.endpoints, url).first() is some(key)
    and result.body == protocol.body(@ledger.events[key.event].event, key.subscription)

  @change(:started(url, now))
  post = @ledger.endpoints[url].in_flight else panic("the post has just been started")
  Call { url, body: protocol.body(@ledger.events[post.key.event].event, post.key.subscription) }
}

pub spec fn is_delivered(saved: Ledger, key: Key) -> Bool {
  saved.deliveries.get(key)?.status is some(:delivered)
}

pub fn Dispatcher.record_reply(edit self, url: Str, reply: Reply, now: Moment) {
  // The delivery that was posted counts as delivered just if the reply is a 2xx, and no other does.
  claim every key: Key {
    is_delivered(@ledger, key)
      == (is_delivered(old @ledger, key)
        or (reply is :status(200..=299, _) and (old @ledger.endpoints[url]).in_flight?.key == key))
  }

  // The endpoint waits as the reply says, so a paused one stays paused until a 2xx.
  claim @ledger.endpoints[url].pace
    == (old @ledger.endpoints[url].pace).after(reply, old @policy, now)

  claim keeps_holds(old @ledger, @ledger)

  @turns.finish(url)
  before = @ledger.endpoints[url].pace
  owner = @poster_at(url) else panic("a reply follows a post")
  has_left = @ledger.left_posts.has(owner)
  @finish(url, reply, now)
  spec replied = @ledger
  while @is_first_expired(url, before, now) {
    invariant identical(@ledger.holds, replied.holds)
    invariant identical(@ledger.subscriptions, replied.subscriptions)
    invariant @ledger.endpoints.get(url)?.pace == replied.endpoints[url].pace
    invariant every key: Key { is_delivered(@ledger, key) == is_delivered(replied, key) }

    spec pace = @ledger.endpoints[url].pace
    spec first = @ledger.endpoints[url].backlog[0]
    spec earlier = @ledger
    @change(:expired(url, now))
    prove every key: Key {
      key == first or @ledger.deliveries.get(key) == earlier.deliveries.get(key)
    }

    prove @ledger.endpoints.has(url) and @ledger.endpoints[url].pace == pace
  }

  @update_turn(url, now)
  if has_left and @address_of(owner) is some(next) { @update_turn(next, now) }
}

spec fn fate_of(saved: Ledger, key: Key) -> Fate? {
  account = (try saved.events.get(key.event)).event.account
  saved.left_posts.get(Owner { account, id: key.subscription })
}

spec fn is_at_present_address(saved: Ledger, key: Key) -> Bool {
  saved.events.get(key.event) is some(accepted)
    and saved.subscriptions.find(accepted.event.account, key.subscription) is some(found)
    and is_pending_at(saved.deliveries, key, found.url)
}

fn Dispatcher.finish(edit self, url: Str, reply: Reply, now: Moment) {
  claim every key: Key {
    is_delivered(@ledger, key)
      == (is_delivered(old @ledger, key)
        or (reply is :status(200..=299, _) and (old @ledger.endpoints[url]).in_flight?.key == key))
  }

  // If its subscription has left, only a 2xx ends it here. Otherwise it follows, or is abandoned.
  claim if reply is not :status(200..=299, _)
      and (old @ledger.endpoints[url]).in_flight?.key is some(key)
      and fate_of(old @ledger, key) is some(:abandon) {
    @ledger.deliveries.get(key)?.status is some(:abandoned(:unsubscribed))
  }

  claim if reply is not :status(200..=299, _)
      and (old @ledger.endpoints[url]).in_flight?.key is some(key)
      and fate_of(old @ledger, key) is some(:move) {
    is_at_present_address(@ledger, key)
  }

  claim @ledger.endpoints.get(url)?.pace
    == (old @ledger.endpoints[url].pace).after(reply, old @policy, now)
  claim every other: Text {
    other == url or not (old @ledger).is_paused(other) or @ledger.is_paused(other)
  }

  claim keeps_holds(old @ledger, @ledger) and @ledger.keep == old @ledger.keep

  endpoint = @ledger.endpoints[url]
  post = endpoint.in_flight else panic("a reply follows a post")
  owner = @ledger.owner_of(post.key)
  fate: Fate? = @ledger.left_posts.get(owner)
  usual = pacing.status_after(reply, @ledger.deliveries[post.key].failures, @policy)
  status: Status = match fate {
    some(:move) if usual is not :delivered => :pending
    some(:abandon) if usual is not :delivered => :abandoned(:unsubscribed)
    else => usual
  }

  pace = endpoint.pace.after(reply, @policy, now)
  @change(:finished(url, Outcome { reply, status, pace }, now))
  prove fate == fate_of(old @ledger, post.key)
  prove status is not :pending or is_pending_at(@ledger.deliveries, post.key, url)
  prove not is_busy(@ledger, url) and @ledger.endpoints.has(url)
  prove @ledger.endpoints[url].pace == pace
  if fate is not none and status is :pending { @move_ahead(post.key, url, now) }
}

// Moves a delivery to its subscription's address, ahead of the others that have gone there.
fn Dispatcher.move_ahead(edit self, key: Key, from: Str, now: Moment) {
  claim every other: Key {
    @ledger.deliveries.get(other)?.status == (old @ledger.deliveries).get(other)?.status
  }

  claim every url: Text {
    ledger.keeps_post_and_pace(old @ledger.endpoints, @ledger.endpoints, url)
  }

  claim if is_pending_at(old @ledger.deliveries, key, from) and not is_busy(old @ledger, from) {
    is_at_present_address(@ledger, key)
  }

  claim keeps_holds(old @ledger, @ledger) and @ledger.keep == old @ledger.keep

  owner = @ledger.owner_of(key)
  to = @address_of(owner) else panic("an unsubscribe would have changed the post's fate")
  var ahead_of: Key? = none
  if @ledger.endpoints.get(to) is some(endpoint) {
    for other in endpoint.backlog {
      if other != key and belongs_to(other, owner, @ledger.events) {
        ahead_of = other
        break
      }
    }
  }

  @change(:moved(Move { batch: :only(Set.of([key])), from, to, ahead_of }, now))
}

fn Dispatcher.is_first_expired(self, url: Str, before: Pace, now: Moment) -> Bool {
  if @ledger.holds.is_held(url) { return false }
  endpoint = @ledger.endpoints[url]
  key = endpoint.backlog.first() else return false
  pacing.has_expired(@ledger.deliveries[key].since, before, endpoint.pace, @policy, now)
}
