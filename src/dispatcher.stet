// Turns requests, replies and the passing of time into changes to the ledger. It uses no ports. The
// caller has to save the changes before it passes on any answer or call that came with them. This
// file has the start, the drain and what the parts share. Each part has one job, with the spec
// functions that describe it.
part dispatcher/requests
part dispatcher/subscribing
part dispatcher/sharing
part dispatcher/holding
part dispatcher/publishing
part dispatcher/skipping
part dispatcher/recovering
part dispatcher/posting
part dispatcher/replies
part dispatcher/forgetting

import ./addresses { Addresses }
import ./backlogs { backlog_at, is_pending_at }
import ./endpoints { Key }
import ./ledger { Change, Delivery, Fate, Ledger, Move, Outcome, belongs_to, is_resent }
import ./merging { arrival }
import ./pacing { Pace, Policy, Reply, Status }
import ./protocol { Answer, Marked, Receipt, Request }
import ./old_folders/strays
import ./subscriptions { Event, Owner, Subscription, is_index_of }
import ./turns { Turn, Turns }

pub data Call { url: Text, body: Text }

const no_subscription = "no such subscription"
const no_delivery = "the history has no such delivery"

pub type Dispatcher {
  pub readonly ledger: Ledger,
  addresses: Addresses,
  policy: Policy,
  cut_back_to: Moment,  // by the last cut, even if that found nothing and so wasn't saved
  is_draining: Bool = false,
  turns: Turns,  // has one for each backlog, unless it's held or waits for a post that was left
  unsaved: List<Change> = [],
}
  claim is_index_of(@addresses, @ledger.subscriptions)

// Carries on from a saved ledger. A post that was in flight then ends as interrupted. A
// `new_keep` replaces the ledger's `keep`, which is the one in force.
pub fn Dispatcher.new(
  take saved: Ledger,
  policy: Policy,
  max_in_flight: pacing.Count,
  new_keep: pacing.Wait?,
  now: Moment,
) -> Dispatcher {
  // A restart ends no pause.
  claim every url: Text {
    not (old saved).is_paused(url) or result.ledger.is_paused(url)
  }

  claim keeps_holds(old saved, result.ledger)
  claim result.ledger.keep == (new_keep else old saved.keep)

  addresses = saved.subscriptions.addresses()
  var dispatcher = Dispatcher {
    cut_back_to: saved.forgotten_before,
    ledger: saved,
    addresses,
    policy,
    turns: Turns.new(max_in_flight),
  }

  for url in dispatcher.ledger.endpoints.keys() {
    invariant keeps_holds(old saved, dispatcher.ledger) and dispatcher.ledger.keep == old saved.keep

    if dispatcher.ledger.endpoints[url].in_flight is not none {
      dispatcher.finish(url, :interrupted, now)
    }

    // The date has been set back, and the endpoint mustn't sit idle until it catches up.
    if dispatcher.ledger.endpoints[url].pace.decided_at > now {
      dispatcher.change(:wait_restarted(url, now))
    }
  }

  for change in strays.changes(dispatcher.ledger, now) {
    invariant keeps_holds(old saved, dispatcher.ledger) and dispatcher.ledger.keep == old saved.keep

    dispatcher.change(change)
  }

  if new_keep is some(keep) and keep != dispatcher.ledger.keep {
    dispatcher.change(:keep_set(keep))
  }

  for url in dispatcher.ledger.endpoints.keys() { dispatcher.update_turn(url, now) }
  dispatcher
}

// Every change goes through here, so the index of addresses can't fall behind the ledger.
fn Dispatcher.change(edit self, take change: Change) {
  match change {
    :subscribed(subscription) => {
      owner = subscription.owner()
      if @address_of(owner) is some(earlier) { @addresses.remove(earlier, owner) }
      @addresses.add(subscription.url, owner)
    }
    :unsubscribed(account, id) => {
      owner = Owner { account, id }
      if @address_of(owner) is some(earlier) { @addresses.remove(earlier, owner) }
    }
    else => {}
  }

  @ledger.apply(change) catch _ {
    panic("the dispatcher only makes changes that fit the ledger")
  }

  @unsaved.push(change)
}

pub fn Dispatcher.take_unsaved(edit self) -> List<Change> { replace(edit @unsaved, []) }

// Gives the endpoint a turn if it has something to post, and otherwise takes back any that it had.
// A turn is never dated in the past, so that it can't jump ahead of those that are waiting.
fn Dispatcher.update_turn(edit self, url: Str, now: Moment) {
  endpoint = @ledger.endpoints.get(url) else return
  due = endpoint.due_at() else return @turns.withdraw(url)
  if @ledger.holds.is_held(url) or @ledger.waits_for_left_post(endpoint.backlog[0]) {
    return @turns.withdraw(url)
  }

  account = @ledger.events[endpoint.backlog[0].event].event.account
  @turns.add(Turn { url, account, is_failing: endpoint.pace.is_failing(), due: max(due, now) })
}

fn Dispatcher.address_of(self, owner: Owner) -> Text? {
  @ledger.subscriptions.find(owner.account, owner.id)?.url
}

// Returns the subscription whose event is being posted to this address.
fn Dispatcher.poster_at(self, url: Str) -> Owner? {
  @ledger.owner_of(try @ledger.endpoints.get(url)?.in_flight?.key)
}

// From now on no call is started. Events are still accepted, and wait for the next run.
pub fn Dispatcher.drain(edit self) { @is_draining = true }

pub fn Dispatcher.is_drained(self) -> Bool { @is_draining and @turns.places_taken() == 0 }

// Returns when to call `forget_if_due` and `start_due` next, or none in a drain, which only waits
// for replies.
pub fn Dispatcher.next_due(self) -> Moment? {
  if @is_draining { return none }
  if @turns.next_due() is some(turn) { min(turn, @next_cut()) } else { @next_cut() }
}

// Returns whether no post is in flight, and all that's pending is at held endpoints.
pub fn Dispatcher.is_finished(self) -> Bool { @turns.is_empty() }
