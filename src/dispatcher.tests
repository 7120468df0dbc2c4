import json
import ./ledger { Counts }
import ./samples { event, policy, start, status }
import ./subscriptions { Subscription }

// Each of the account's subscriptions has the same name as its endpoint.
fn dispatcher_for(urls: [Str], max_in_flight: pacing.Count = 9) -> Dispatcher {
  var dispatcher = Dispatcher.new(Ledger.new(), policy, max_in_flight, samples.keep, start)
  for url in urls {
    subscription = Subscription { account: "ann", id: url, url, kinds: ["*"] }
    expect dispatcher.handle(:subscribe(subscription), start) == :done
  }

  dispatcher
}

fn Dispatcher.publish_all(edit self, ids: [Str], now: Moment = start) {
  for id in ids { expect @handle(:publish(event(id)), now) is :accepted(_) }
}

// Starts the calls that are due, and describes each as "event>endpoint".
fn Dispatcher.posts(edit self, now: Moment = start) -> List<Text> {
  @start_due(now).map(call => "{json.parse(call.body).at("id").text()}>{call.url}")
}

test "a failing endpoint keeps its order, and doesn't hold up another" {
  var dispatcher = dispatcher_for(["a", "b"])
  dispatcher.publish_all(["e1", "e2"])
  expect dispatcher.posts() == ["e1>a", "e1>b"]

  dispatcher.record_reply("a", status(500), start)
  dispatcher.record_reply("b", status(200), start)
  expect dispatcher.posts() == ["e2>b"] and dispatcher.next_due() == start + 1s
  expect dispatcher.posts(start + 1s) == ["e1>a"]
}

test "endpoints take turns when there isn't room for them all" {
  var dispatcher = dispatcher_for(["a", "b"], max_in_flight: 1)
  dispatcher.publish_all(["e1", "e2"])
  for (post, url) in [("e1>a", "a"), ("e1>b", "b"), ("e2>a", "a"), ("e2>b", "b")] {
    expect dispatcher.posts() == [post] and not dispatcher.is_finished()
    dispatcher.record_reply(url, status(200), start)
  }

  expect dispatcher.is_finished() and dispatcher.ledger.counts() == Counts { delivered: 4 }
}

// Gives 1,000 endpoints that hang an event, at the default timeout and number of places. Their
// accounts are taken in turn from this many. Bob's endpoint answers at once, and gets an event each
// second. Returns how many seconds each of his events waited.
fn waits_beside_hanging(accounts: Int) -> List<Int> {
  var dispatcher = Dispatcher.new(Ledger.new(), policy, 256, samples.keep, start)
  for number in 0..=1000 {
    (account, url) = if number < 1000 {
      ("a{number % accounts}", "u{number}")
    } else {
      ("bob", "b")
    }

    _ = dispatcher.handle(:subscribe(Subscription { account, id: url, url, kinds: ["*"] }), start)
  }

  for number in 0..accounts {
    _ = dispatcher.handle(:publish(event("h{number}", "a{number}")), start)
  }

  var hanging = Deque<(Text, Moment)>(), waits = List<Int>()
  for second in 0..120 {
    now = start + 1s * second
    while hanging.first() is some((url, began)) and now - began >= policy.timeout {
      dispatcher.record_reply(url, :no_answer("timed out"), now)
      hanging.pop_front()
    }

    // The endpoints that hang get the first pick of the places.
    var calls = dispatcher.start_due(now)
    _ = dispatcher.handle(:publish(event("e{second}", "bob")), now)
    calls += dispatcher.start_due(now)
    while calls.pop() is some(call) {
      if call.url != "b" {
        hanging.push_back((call.url, now))
        continue
      }

      waits.push(second - waits.size)
      dispatcher.record_reply("b", status(200), now)
      calls += dispatcher.start_due(now)
    }

    expect hanging.size <= 256
  }

  waits
}

test "a few accounts' 1,000 endpoints that hang never make another account wait" {
  expect waits_beside_hanging(accounts: each(1, 10)) == [0; 120]
}

test "if 1,000 accounts start to hang at once, others only wait until each has been tried" {
  waits = waits_beside_hanging(accounts: 1000)
  expect waits.max() == 39 and waits[40..] == [0; 80]
}

test "an event that comes twice is counted once" {
  var dispatcher = dispatcher_for(["a"])
  dispatcher.publish_all(["e1"])
  expect dispatcher.handle(:publish(event("e1")), start) == :duplicate
  expect dispatcher.handle(:publish(event("e1", account: "bob")), start) is :refused(_)
  expect dispatcher.ledger.counts() == Counts { pending: 1 }
}

test "a post that was in flight at a crash is made again, once it's had time to end" {
  var crashed = dispatcher_for(["a"])
  crashed.publish_all(["e1", "e2"])
  expect crashed.posts() == ["e1>a"]

  var dispatcher = Dispatcher.new(crashed.ledger, policy, 9, samples.keep, start)
  expect dispatcher.posts(start + 9s).is_empty() and dispatcher.posts(start + 10s) == ["e1>a"]
}

fn Dispatcher.resend_to_a(edit self, id: Str) -> Answer {
  @handle(:resend(Key { event: id, subscription: "a" }), start)
}

test "a resend waits behind the backlog, and is still counted once" {
  var dispatcher = dispatcher_for(["a"])
  dispatcher.publish_all(["e1", "e2"])
  expect dispatcher.posts() == ["e1>a"]
  dispatcher.record_reply("a", status(each(200, 400)), start)

  expect dispatcher.resend_to_a("e1") == :done and dispatcher.resend_to_a("e1") == :duplicate
  expect dispatcher.ledger.counts() == Counts { pending: 2 }
  for post in ["e2>a", "e1>a"] {
    expect dispatcher.posts() == [post]
    dispatcher.record_reply("a", status(200), start)
  }

  expect dispatcher.ledger.counts() == Counts { delivered: 2 }
}

test "a resend follows its subscription as that is now" {
  var dispatcher = dispatcher_for(["a"])
  dispatcher.publish_all(["e1"])
  expect dispatcher.posts() == ["e1>a"]
  dispatcher.record_reply("a", status(410), start)

  _ = dispatcher.handle(:unsubscribe("ann", "a"), start)
  others = Subscription { account: "bob", id: "a", url: "bob", kinds: ["*"] }
  _ = dispatcher.handle(:subscribe(others), start)
  expect dispatcher.resend_to_a(each("e1", "unknown")) is :refused(_)

  _ = dispatcher.handle(:subscribe(Subscription { ..others, account: "ann", url: "new" }), start)
  expect dispatcher.resend_to_a("e1") == :done and dispatcher.posts() == ["e1>new"]
}

test "an endpoint that takes nothing for long enough loses only its old deliveries" {
  var dispatcher = dispatcher_for(["a"])
  dispatcher.publish_all(["e1", "e2"])
  for minute in 0..=10 {
    now = start + 1m * minute
    if minute == 1 { dispatcher.publish_all(["e3"], now) }
    expect dispatcher.posts(now) == ["e1>a"]
    dispatcher.record_reply("a", :status(429, 1m), now)
  }

  expect dispatcher.ledger.counts() == Counts { abandoned: 2, pending: 1 }
  expect dispatcher.posts(start + 11m) == ["e3>a"]
}

const owner_a = Owner { account: "ann", id: "a" }

// Has e1 posted at this time, and answered with a request to wait this long.
fn Dispatcher.put_off(edit self, now: Moment, wait: Duration) {
  expect @posts(now) == ["e1>a"]
  @record_reply("a", :status(429, wait), now)
}

test "nothing expires at a held endpoint, even at the reply to a post that was in flight" {
  var dispatcher = dispatcher_for(["a"])
  dispatcher.publish_all(["e1", "e2"])
  dispatcher.put_off(start, 10m)
  expect dispatcher.posts(start + 10m) == ["e1>a"]
  expect dispatcher.handle(:hold(owner_a), start + 10m) == :done
  dispatcher.record_reply("a", status(500), start + 10m)
  expect dispatcher.ledger.counts() == Counts { pending: 2 } and dispatcher.is_finished()

  expect dispatcher.handle(:release(owner_a), start + 1h) == :done
  dispatcher.put_off(start + 1h, 1m)
  expect dispatcher.ledger.counts() == Counts { abandoned: 2 }
}

test "time on hold doesn't count as failing, even within a wait" {
  var dispatcher = dispatcher_for(["a"])
  dispatcher.publish_all(["e1", "e2"])
  dispatcher.put_off(start, 1h)
  expect dispatcher.handle(:hold(owner_a), start + 9m) == :done
  expect dispatcher.handle(:release(owner_a), start + 1000h) == :done

  // It had been failing for nine minutes, and is given ten.
  dispatcher.put_off(start + 1000h, 1m)
  expect dispatcher.ledger.counts() == Counts { pending: 2 }
  dispatcher.put_off(start + 1000h + 1m, 1m)
  expect dispatcher.ledger.counts() == Counts { abandoned: 2 }
}

test "a wait that starts again on hold, as the date was set back, doesn't count as failing" {
  var stopped = dispatcher_for(["a"])
  stopped.publish_all(["e1"])
  stopped.put_off(start + 1000h, 1h)
  expect stopped.handle(:hold(owner_a), start + 1000h) == :done

  var dispatcher = Dispatcher.new(stopped.ledger, policy, 9, samples.keep, start)
  expect dispatcher.handle(:release(owner_a), start + 2h) == :done
  dispatcher.put_off(start + 2h, 1m)
  expect dispatcher.ledger.counts() == Counts { pending: 1 }
}

test "faults on both sides of a long stop expire nothing" {
  var dispatcher = dispatcher_for(["a"])
  dispatcher.publish_all(["e1", "e2"])
  for now in [start, start + 1000h] {
    expect dispatcher.posts(now) == ["e1>a"]
    dispatcher.record_reply("a", status(500), now)
  }

  expect dispatcher.ledger.counts() == Counts { pending: 2 }
}

test "old history is forgotten, but not its counts or anything that's pending" {
  var dispatcher = dispatcher_for(["a"])
  dispatcher.publish_all(["e1", "e2", "e3"])
  for code in [u16(200), 400, 500] {
    expect dispatcher.posts().size == 1
    dispatcher.record_reply("a", status(code), start)
  }

  dispatcher.forget_if_due(start + samples.keep)
  expect dispatcher.ledger.deliveries.size == 3

  dispatcher.forget_if_due(start + 2h)
  expect dispatcher.ledger.events.keys() == ["e3"] and dispatcher.resend_to_a("e1") is :refused(_)
  expect dispatcher.ledger.counts() == Counts { delivered: 1, abandoned: 1, pending: 1 }
  expect dispatcher.posts(start + 2h) == ["e3>a"]

  dispatcher.record_reply("a", status(200), start + 2h)
  dispatcher.forget_if_due(start + 4h)
  expect dispatcher.ledger.events.is_empty() and dispatcher.ledger.endpoints.is_empty()
}

test "an idle worker sleeps for at least a second after a cut, however short or long the history" {
  now = start + 500_000h
  keep: pacing.Wait = each(1us, 1s, 72h, 300_000_000h)
  var dispatcher = Dispatcher.new(Ledger.new(), policy, 9, keep, now)
  dispatcher.forget_if_due(now)
  expect dispatcher.next_due() is some(at) and at > now + 1s
}

// Whatever is saved is read again by each start, `status` and `history`, until the next snapshot.
test "once nothing is left to forget, time alone saves nothing, however short the history" (
  keep: pacing.Wait,
  pending: u8,
) {
  var dispatcher = Dispatcher.new(Ledger.new(), policy, 9, keep, start)
  dispatcher.move_a_to("a")
  expect dispatcher.handle(:hold(owner_a), start) == :done
  for number in 0..Int(pending) { dispatcher.publish_all(["e{number}"]) }
  _ = dispatcher.take_unsaved()
  for _ in 0..20 {
    dispatcher.forget_if_due(dispatcher.next_due() else panic("it isn't draining"))
    expect dispatcher.take_unsaved().is_empty()
  }
}

test "history is cut back on time after the date has been set back" {
  var stopped = dispatcher_for(["a", "b"])
  later = start + 1000h
  stopped.publish_all(["e1"], later)
  expect stopped.posts(later) == ["e1>a", "e1>b"]
  stopped.record_reply("a", status(200), later)

  var dispatcher = Dispatcher.new(stopped.ledger, policy, 9, samples.keep, start)
  expect dispatcher.posts(start + 10s) == ["e1>b"]
  dispatcher.record_reply("b", status(200), start + 10s)
  dispatcher.forget_if_due(start + 2h)
  expect dispatcher.ledger.deliveries.keys() == [Key { event: "e1", subscription: "a" }]
  expect dispatcher.ledger.endpoints.is_empty()

  dispatcher.forget_if_due(later + 2h)
  expect dispatcher.ledger.deliveries.is_empty() and dispatcher.ledger.events.is_empty()
}

test "an event is kept for its own time, even if its delivery ended after the date was set back" {
  var dispatcher = dispatcher_for(["a"])
  dispatcher.publish_all(["e1"], start + 1000h)
  expect dispatcher.skip_for_a("e1") == :done
  dispatcher.forget_if_due(start + 2h)
  expect dispatcher.ledger.deliveries.is_empty() and dispatcher.ledger.events.has("e1")
  dispatcher.forget_if_due(start + 1002h)
  expect dispatcher.ledger.events.is_empty()
}

test "an endpoint stays paused after its history is forgotten" {
  var dispatcher = dispatcher_for(["a"])
  dispatcher.publish_all(["e1"])
  expect dispatcher.posts() == ["e1>a"]
  dispatcher.record_reply("a", status(410), start)

  dispatcher.forget_if_due(start + 2h)
  expect dispatcher.ledger.deliveries.is_empty() and dispatcher.ledger.endpoints["a"].pace.is_paused
}

// Returns a dispatcher whose subscription has lost e1 and e4, and is still owed e2, e3 and e5.
fn with_gaps() -> Dispatcher {
  var dispatcher = dispatcher_for(["a"])
  dispatcher.publish_all(["e1", "e2", "e3", "e4", "e5"])
  for _ in 0..5 {
    expect dispatcher.posts().size == 1
    dispatcher.record_reply("a", status(400), start)
  }

  for id in ["e2", "e3", "e5"] { expect dispatcher.resend_to_a(id) == :done }
  dispatcher
}

// Recovers those two, and returns the events in the backlog at this address.
fn Dispatcher.fill_gaps(edit self, url: Str = "a") -> Text {
  expect @handle(:recover(owner_a, none), start) == :accepted(protocol.Matched { deliveries: 2 })
  @ledger.endpoints[url].backlog.map(key => key.event).join(" ")
}

fn Dispatcher.move_a_to(edit self, url: Str) {
  moved = Subscription { account: "ann", id: "a", url, kinds: ["*"] }
  expect @handle(:subscribe(moved), start) == :done
}

test "recovered deliveries go back to their places" {
  var dispatcher = with_gaps()
  expect dispatcher.fill_gaps() == "e1 e2 e3 e4 e5" and dispatcher.posts() == ["e1>a"]
  expect dispatcher.ledger.counts() == Counts { pending: 5 }
  expect dispatcher.ledger.deliveries.map((_, delivery) => delivery.resends) == [1; 5]
}

test "a first delivery that has been tried stays first" {
  var dispatcher = with_gaps()
  expect dispatcher.posts() == ["e2>a"]
  ending: Reply? = each(status(500), status(429), Reply.interrupted, none)
  if ending is some(reply) { dispatcher.record_reply("a", reply, start) }
  expect dispatcher.fill_gaps() == "e2 e1 e3 e4 e5"
}

test "a first delivery that has moved since it was tried makes way, even if it has come back" {
  var dispatcher = with_gaps()
  expect dispatcher.posts() == ["e2>a"]
  dispatcher.record_reply("a", status(each(429, 500)), start)
  url = each("a", "b")
  for address in ["b", url] { dispatcher.move_a_to(address) }
  expect dispatcher.fill_gaps(url) == "e1 e2 e3 e4 e5"
}

test "what's recovered waits for a post that was left behind, which still goes first" {
  var dispatcher = with_gaps()
  expect dispatcher.posts() == ["e2>a"]
  dispatcher.move_a_to("b")
  expect dispatcher.fill_gaps("b") == "e1 e3 e4 e5" and dispatcher.posts().is_empty()
  dispatcher.record_reply("a", status(500), start)
  expect dispatcher.posts() == ["e2>b"]
}

test "a recover takes what was abandoned at or after its time" {
  var dispatcher = with_gaps()
  (since, deliveries): (Moment, Size) = each((start, 2), (start + 1us, 0))
  expect dispatcher.handle(:recover(owner_a, since), start + 1m)
    == :accepted(protocol.Matched { deliveries })
}

fn Dispatcher.skip_for_a(edit self, id: Str, now: Moment = start) -> Answer {
  @handle(:skip(Key { event: id, subscription: "a" }), now)
}

test "a skip takes one delivery from anywhere in a backlog, and leaves the event's others" {
  var dispatcher = dispatcher_for(["a", "b"])
  dispatcher.publish_all(["e1", "e2", "e3"])
  (id, rest) = each(("e1", "e2 e3"), ("e2", "e1 e3"), ("e3", "e1 e2"))
  expect dispatcher.skip_for_a(id) == :done and dispatcher.skip_for_a(id) == :duplicate
  expect dispatcher.ledger.endpoints["a"].backlog.map(key => key.event).join(" ") == rest
  expect dispatcher.ledger.counts() == Counts { abandoned: 1, pending: 5 }
}

test "a skip of the only delivery leaves nothing to wait for" {
  var dispatcher = dispatcher_for(["a"])
  dispatcher.publish_all(["e1"])
  dispatcher.put_off(start, 1h)
  expect dispatcher.skip_for_a("e1") == :done and dispatcher.is_finished()
}

test "a post that was left behind can't be skipped until it ends, but what waits for it can" {
  var dispatcher = with_gaps()
  expect dispatcher.posts() == ["e2>a"]
  dispatcher.move_a_to("b")
  expect dispatcher.skip_for_a("e2") == protocol.refusal("that delivery is being posted")
  expect dispatcher.skip_for_a("e3") == :done and dispatcher.posts().is_empty()
  dispatcher.record_reply("a", status(500), start)
  expect dispatcher.skip_for_a("e2") == :done and dispatcher.posts() == ["e5>b"]
}

// Has the first of e1, e2 and e3 get each of these replies as soon as it can. Returns the
// dispatcher, and the time of the last reply.
fn stuck_after(replies: [Reply]) -> (Dispatcher, Moment) {
  var dispatcher = dispatcher_for(["a"]), now = start
  dispatcher.publish_all(["e1", "e2", "e3"])
  for reply in replies {
    now = dispatcher.ledger.endpoints["a"].pace.next_at
    expect dispatcher.posts(now) == ["e1>a"]
    dispatcher.record_reply("a", reply, now)
  }

  (dispatcher, now)
}

fn Dispatcher.expect_next_post(edit self, post: Str, at: Moment) {
  expect @next_due() == at and @posts(at) == [post]
}

test "a skip ends a backoff, but not a Retry-After, a gap, a crash's wait or a probe's" {
  failed = status(500)
  (replies, wait): (List<Reply>, Duration) = each(
    ([failed], 100ms),
    ([failed, failed, :no_answer("timed out")], 100ms),
    ([failed, failed, :status(500, 2s)], 2s),
    ([:status(500, 30s)], 30s),
    ([:status(500, 30s), failed], 100ms),
    ([status(429), failed, failed, failed], 1s),
    ([failed, status(429)], 1s),
    ([failed, :interrupted], 10s),
    ([failed, failed, failed, failed], 1m),
  )

  var (dispatcher, replied_at) = stuck_after(replies)
  expect dispatcher.skip_for_a("e1", replied_at + 100ms) == :done
  dispatcher.expect_next_post("e2>a", replied_at + wait)
}

test "a skip leaves the wait of a delivery that's ahead of it" {
  var (dispatcher, _) = stuck_after([status(500)])
  expect dispatcher.skip_for_a("e2") == :done
  dispatcher.expect_next_post("e1>a", start + 1s)
}

test "a skip leaves a wait that was set before its delivery last joined the backlog" {
  var (dispatcher, _) = stuck_after([status(500)])
  for url in ["b", "a"] { dispatcher.move_a_to(url) }
  expect dispatcher.skip_for_a("e1") == :done
  dispatcher.expect_next_post("e2>a", start + 1s)
}

test "a skip neither ends nor adds to an endpoint's run of failures" {
  var (dispatcher, now) = stuck_after([status(500), status(500)])
  expect dispatcher.skip_for_a("e1", now) == :done and dispatcher.posts(now) == ["e2>a"]
  dispatcher.record_reply("a", status(500), now)
  dispatcher.expect_next_post("e2>a", now + 4s)
}

test "a wait only counts as failing until a skip, or until the hold that the skip comes in" {
  var (dispatcher, now) = stuck_after([status(500), status(500), status(500)])
  is_held = each(true, false)
  if is_held { expect dispatcher.handle(:hold(owner_a), now + 1s) == :done }
  expect dispatcher.skip_for_a("e1", now + 2s) == :done and dispatcher.is_finished() == is_held
  expect dispatcher.handle(:release(owner_a), now + 3s) == :done

  // The two earlier waits came to three seconds.
  expect dispatcher.ledger.endpoints["a"].pace.failing_for == if is_held { 4s } else { 5s }
  expect dispatcher.posts(now + 3s) == ["e2>a"]
}

type Id = r1 | r2

table Lapse | length: Duration {
  tick      | 1us
  half      | 30m
  whole     | 1h
}

// The worker only cuts the history after it has answered what was waiting.
type Use = hold(Id) | release(Id) | pass(Lapse) | cut

test "a request_id is remembered for just the keep from its first use, and then takes no room" (
  uses: List<Use>,
) {
  var dispatcher = dispatcher_for(["a"]), now = start
  var firsts = Map<Id, (Use, Moment)>(), is_held = false
  for use in uses {
    match use {
      :pass(lapse) => now += lapse.length
      :cut => dispatcher.forget_if_due(now)
      :hold(id) | :release(id) => {
        if firsts.all((other, first) => other != id or now - first.1 > samples.keep) {
          (firsts[id], is_held) = ((use, now), use is :hold(_))
        }

        request: Request = if use is :hold(_) { :hold(owner_a) } else { :release(owner_a) }
        expect dispatcher.answer(Marked { request, id: id.name }, now)
          == if firsts[id].0 == use {
            :done
          } else {
            protocol.refusal("another request has that id")
          }
      }
    }

    expect dispatcher.ledger.holds.is_held("a") == is_held
  }

  dispatcher.forget_if_due(now + 2h)
  expect dispatcher.ledger.receipts.is_empty()
}

test "a request_id that's used afresh outlasts the cut that takes its first use" {
  var dispatcher = dispatcher_for(["a"])
  (hold, release) =
    (Marked { request: :hold(owner_a), id: "r" }, Marked { request: :release(owner_a), id: "r" })
  expect dispatcher.answer(hold, start) == :done
  expect dispatcher.answer(release, start + 1h) is :refused(_)
  expect dispatcher.answer(release, start + 1h + 1us) == :done
  dispatcher.forget_if_due(start + 2h)
  expect dispatcher.answer(hold, start + 2h) is :refused(_)
}
