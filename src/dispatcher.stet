// Turns requests, replies and the passing of time into changes to the ledger. It uses no ports. The
// caller has to save the changes before it passes on any answer or call that came with them.
import ./endpoints { Key }
import ./ledger { Change, Ledger, Outcome }
import ./pacing { Pace, Policy, Reply }
import ./protocol { Answer, Request }
import ./subscriptions { Event }

pub data Call { url: Text, body: Text }

// Of two endpoints that are due at once, the one with the lower `number` has waited longer.
data Turn { due: Moment, number: Size, url: Text }

fn is_sooner(a: Turn, b: Turn) -> Bool { (a.due, a.number) < (b.due, b.number) }

pub type Dispatcher {
  pub readonly ledger: Ledger,
  policy: Policy,
  max_in_flight: pacing.Count,
  in_flight: Size = 0,
  is_draining: Bool = false,
  // Has one turn for each endpoint that has a backlog and no post in flight.
  turns: Heap<Turn> = Heap(),
  turns_given: Size = 0,
  unsaved: List<Change> = [],
}

// Carries on from a saved ledger. A post that was in flight then will be made again.
pub fn Dispatcher.new(
  take saved: Ledger,
  policy: Policy,
  max_in_flight: pacing.Count,
  now: Moment,
) -> Dispatcher {
  var dispatcher = Dispatcher { ledger: saved, policy, max_in_flight }
  for url in dispatcher.ledger.endpoints.keys() {
    if dispatcher.ledger.endpoints[url].in_flight is not none {
      dispatcher.finish(url, :interrupted, now)
    }

    // The date has been set back, and the endpoint mustn't sit idle until it catches up.
    if dispatcher.ledger.endpoints[url].pace.decided_at > now {
      dispatcher.change(:wait_restarted(url, now))
    }

    dispatcher.give_turn(url, now)
  }

  dispatcher
}

fn Dispatcher.change(edit self, take change: Change) {
  @ledger.apply(change) catch _ {
    panic("the dispatcher only makes changes that fit the ledger")
  }

  @unsaved.push(change)
}

pub fn Dispatcher.take_unsaved(edit self) -> List<Change> { replace(edit @unsaved, []) }

// A turn is never dated in the past, so that it can't jump ahead of those that are waiting.
fn Dispatcher.give_turn(edit self, url: Str, now: Moment) {
  due = @ledger.endpoints[url].due_at() else return
  @turns.push(Turn { due: max(due, now), number: @turns_given, url }, is_sooner)
  @turns_given += 1
}

fn Dispatcher.has_backlog(self, url: Str) -> Bool {
  @ledger.endpoints.get(url) is some(endpoint) and not endpoint.backlog.is_empty()
}

pub fn Dispatcher.handle(edit self, request: Request, now: Moment) -> Answer {
  match request {
    :subscribe(subscription) => @change(:subscribed(subscription))
    :unsubscribe(account, id) => @change(:unsubscribed(account, id))
    :publish(event) => return @publish(event, now)
    :resend(key) => return @resend(key, now)
    :drain => @drain()
    :unreadable(reason) => return protocol.refusal(reason)
  }

  :done
}

fn Dispatcher.publish(edit self, event: Event, now: Moment) -> Answer {
  if @ledger.events.get(event.id) is some(earlier) {
    if earlier.event == event { return :duplicate }
    return protocol.refusal("another event has that id")
  }

  targets = @ledger.subscriptions.targets(event)
  idle = Set.of(targets.values().filter(url => not @has_backlog(url)))
  @change(:accepted(event, targets, now))
  for url in idle { @give_turn(url, now) }
  :accepted(protocol.Matched { deliveries: targets.size })
}

// It goes to the address that the subscription has now, since a customer may have mended that.
fn Dispatcher.resend(edit self, key: Key, now: Moment) -> Answer {
  delivery =
    @ledger.deliveries.get(key) else return protocol.refusal("the history has no such delivery")
  if delivery.status is :pending { return :duplicate }

  targets = @ledger.subscriptions.targets(@ledger.events[key.event].event)
  url = targets.get(key.subscription)
    else return protocol.refusal("that subscription no longer wants the event")
  was_idle = not @has_backlog(url)
  @change(:resent(key, url, now))
  if was_idle { @give_turn(url, now) }
  :done
}

// Cuts the history back. That visits all of it, so it's only done ten times in each `keep`.
pub fn Dispatcher.forget_if_due(edit self, now: Moment) {
  before = now - @policy.keep
  last = @ledger.forgotten_before
  if max(before - last, last - before) > @policy.keep / 10 { @change(:forgot(before)) }
}

// From now on no call is started. Events are still accepted, and wait for the next run.
pub fn Dispatcher.drain(edit self) { @is_draining = true }

pub fn Dispatcher.is_drained(self) -> Bool { @is_draining and @in_flight == 0 }

// Returns when a call can next be started, or none if that takes a request or a reply.
pub fn Dispatcher.next_due(self) -> Moment? {
  if @in_flight < @max_in_flight and not @is_draining { @turns.peek()?.due } else { none }
}

pub fn Dispatcher.is_finished(self) -> Bool { @in_flight == 0 and @turns.peek() is none }

// Starts every call that's due and has room. Each needs one `record_reply`.
pub fn Dispatcher.start_due(edit self, now: Moment) -> List<Call> {
  claim if old @is_draining { result.is_empty() }

  var calls = List<Call>()
  while @next_due() is some(due) and due <= now {
    turn = @turns.pop(is_sooner) else panic("a turn is due")
    @change(:started(turn.url, now))
    @in_flight += 1

    post = @ledger.endpoints[turn.url].in_flight else panic("the post has just been started")
    body = protocol.body(@ledger.events[post.key.event].event, post.key.subscription)
    calls.push(Call { url: turn.url, body })
  }

  calls
}

pub fn Dispatcher.record_reply(edit self, url: Str, reply: Reply, now: Moment) {
  @in_flight -= 1
  before = @ledger.endpoints[url].pace
  @finish(url, reply, now)
  while @is_first_expired(url, before, now) { @change(:expired(url, now)) }
  @give_turn(url, now)
}

fn Dispatcher.finish(edit self, url: Str, reply: Reply, now: Moment) {
  endpoint = @ledger.endpoints[url]
  post = endpoint.in_flight else panic("a reply follows a post")
  status = pacing.status_after(reply, @ledger.deliveries[post.key].failures, @policy)
  pace = endpoint.pace.after(reply, @policy, now)
  @change(:finished(url, Outcome { reply, status, pace }, now))
}

fn Dispatcher.is_first_expired(self, url: Str, before: Pace, now: Moment) -> Bool {
  endpoint = @ledger.endpoints[url]
  key = endpoint.backlog.first() else return false
  pacing.has_expired(@ledger.deliveries[key].since, before, endpoint.pace, @policy, now)
}
