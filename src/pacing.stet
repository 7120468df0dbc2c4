// What an endpoint's reply means for the event that was posted, and for when to post again.
import backoff
import bytes { Bytes }

pub type Count = Int where it >= 1
pub type Wait = Duration where it > 0s

pub data Policy {
  timeout: Wait,        // how long an endpoint has to reply
  first_delay: Wait,    // the wait after one failure, which doubles with each further one
  pause_after: Count,   // how many failures in a row pause an endpoint
  probe_every: Wait,    // the wait between probes, and the longest of any backoff
  max_failures: Count,  // how many times one delivery may fail
  give_up_after: Wait,  // how long a backlog is kept for an endpoint that takes nothing
}

// `retry_after` is the wait that the endpoint asked for, or zero. A post is `interrupted` if the
// worker ended before it had saved the reply.
pub type Reply = status(code: u16, retry_after: Duration) | no_answer(reason: Text) | interrupted
pub Reply is Bytes

pub type Meaning = success | slow_down | rejected | gone | failure | unknown

// Only a status that's about the event itself is a rejection. A 401 or a 404 is usually a bad
// deploy, and giving up at those would throw away a whole backlog in seconds.
pub fn meaning(reply: Reply) -> Meaning {
  match reply {
    :status(200..=299, _) => :success
    :status(429, _) => :slow_down
    :status(503, retry_after) if retry_after > 0s => :slow_down
    :status(400 | 413 | 422, _) => :rejected
    :status(410, _) => :gone
    :status(_, _) | :no_answer(_) => :failure
    :interrupted => :unknown
  }
}

// A shorter gap between posts than this isn't worth keeping.
const shortest_gap = 10ms

// How an endpoint has been doing. `failing_for` adds up the waits since it last took or rejected an
// event, so a worker that's stopped for days adds only one wait to it, and a hold adds nothing.
pub data Pace is Bytes {
  decided_at: Moment = Moment.epoch(),
  next_at: Moment,
  is_paused: Bool = false,
  failures: Size = 0,
  gap: Duration = 0s,
  failing_for: Duration = 0s,
}

pub fn Pace.is_failing(self) -> Bool { @is_paused or @failures > 0 }

// Returns the endpoint's pace once this reply has come.
pub fn Pace.after(self, reply: Reply, policy: Policy, now: Moment) -> Pace {
  // A 2xx ends a pause, and nothing else does.
  claim if reply is :status(200..=299, _) { not result.is_paused }
  claim if @is_paused and reply is not :status(200..=299, _) { result.is_paused }

  // A 410 pauses it, and so does a run of failures.
  claim if reply is :status(410, _) { result.is_paused }
  claim if reply is :no_answer(_) | :status(500, _) and not @is_paused {
    result.failures == @failures + 1 and result.is_paused == (result.failures >= policy.pause_after)
  }

  // Probes are spaced out, and nobody is called sooner than they asked.
  claim if result.is_paused { result.next_at >= now + policy.probe_every }
  claim if reply is :status(_, retry_after) { result.next_at >= now + retry_after }

  signal = meaning(reply)
  failures: Size = match signal {
    :success | :rejected | :slow_down => 0
    :failure | :gone => @failures + 1
    :unknown => @failures
  }

  is_paused = match signal {
    :success => false
    :gone => true
    :failure => @is_paused or failures >= policy.pause_after
    :rejected | :slow_down | :unknown => @is_paused
  }

  gap = @gap_after(signal, policy)
  var wait = match signal {
    :failure => max(gap, backoff.delay_after(failures, policy.first_delay, policy.probe_every))
    :unknown => max(gap, policy.timeout)  // The endpoint may still be working on that post.
    :success | :rejected | :slow_down | :gone => gap
  }

  if is_paused { wait = max(wait, policy.probe_every) }
  if reply is :status(_, retry_after) { wait = max(wait, retry_after) }

  is_working = signal is :success | :rejected and not is_paused
  failing_for = if is_working { 0s } else { @failing_for + wait }
  Pace { decided_at: now, next_at: now + wait, is_paused, failures, gap, failing_for }
}

// The gap doubles when the endpoint asks us to slow down, and halves with each success. A probe's
// success sets it too, so that the backlog doesn't knock the endpoint over again.
fn Pace.gap_after(self, signal: Meaning, policy: Policy) -> Duration {
  match signal {
    :slow_down => min(max(@gap * 2, policy.first_delay), policy.probe_every)
    :success if @is_paused => max(@gap / 2, policy.first_delay)
    :success => if @gap / 2 < shortest_gap { 0s } else { @gap / 2 }
    :rejected | :gone | :failure | :unknown => @gap
  }
}

// Returns the pace once a hold that began at `held_at` has ended. The last wait was counted as
// failing in advance, so the part of it that was spent on hold is taken off again. No earlier wait
// can have been, since a held endpoint gets no post.
pub fn Pace.after_hold(self, held_at: Moment, now: Moment) -> Pace {
  // A release neither ends a pause nor shortens a wait, and never brings an expiry nearer.
  claim result == Pace { ..self, failing_for: result.failing_for }
  claim result.failing_for <= max(@failing_for, 0s)

  on_hold = max(min(now, @next_at) - max(held_at, @decided_at), 0s)
  Pace { ..self, failing_for: max(@failing_for - on_hold, 0s) }
}

// All that a skip may do to a pace. It's neither a success nor a failure, doesn't bring an expiry
// nearer, and doesn't hurry a probe.
pub spec fn is_only_cut_short(before: Pace, after: Pace) -> Bool {
  after == Pace { ..before, next_at: after.next_at, failing_for: after.failing_for }
    and after.next_at <= before.next_at
    and after.failing_for <= max(before.failing_for, 0s)
    and (not before.is_paused or after == before)
}

// Returns the pace once the delivery that got the last reply has been skipped. Its backoff goes
// with it, and so no longer counts as failing. The wait for a probe is the endpoint's, and stays.
pub fn Pace.after_skip(self, last: Reply, now: Moment) -> Pace {
  claim is_only_cut_short(self, result)

  // Nobody is called sooner than they asked, or than the gap allows.
  claim if last is :status(_, retry_after) {
    result.next_at >= min(@next_at, @decided_at + retry_after)
  }

  claim result.next_at >= min(@next_at, @decided_at + @gap)

  // With neither to wait for, the next event is due at once.
  claim if last is :status(500, retry_after)
      and not @is_paused
      and now >= @decided_at + max(retry_after, @gap) {
    result.next_at <= now
  }

  if @is_paused or meaning(last) is not :failure { return self }

  asked = if last is :status(_, retry_after) { retry_after } else { 0s }
  next_at = min(@next_at, max(now, @decided_at + max(@gap, asked)))
  Pace { ..self, next_at, failing_for: max(@failing_for - (@next_at - next_at), 0s) }
}

pub type Reason = rejected | gone | too_many_failures | expired | unsubscribed | skipped
pub type Status = pending | delivered | abandoned(Reason)
pub Status is Bytes

// Returns a delivery's status after this reply, given how often it had failed before.
pub fn status_after(reply: Reply, earlier_failures: Size, policy: Policy) -> Status {
  claim (result is :delivered) == (reply is :status(200..=299, _))

  // One passing fault never loses an event, and nor does being asked to slow down.
  claim if result is :abandoned(_) {
    reply is :status(400 | 410 | 413 | 422, _) or earlier_failures + 1 >= policy.max_failures
  }

  claim if reply is :status(429, _) | :interrupted { result is :pending }

  match meaning(reply) {
    :success => :delivered
    :rejected => :abandoned(:rejected)
    :gone => :abandoned(:gone)
    :failure if earlier_failures + 1 >= policy.max_failures => :abandoned(:too_many_failures)
    :failure | :slow_down | :unknown => :pending
  }
}

// Returns whether a delivery that has been pending since `queued_at` is given up without another
// try, when a reply has just changed its endpoint's pace. Age alone isn't enough, or one fault
// after a long stop of the worker would lose a whole backlog.
pub fn has_expired(
  queued_at: Moment,
  before: Pace,
  after: Pace,
  policy: Policy,
  now: Moment,
) -> Bool {
  has_long_failed = min(before.failing_for, after.failing_for) >= policy.give_up_after
  has_long_failed and now - queued_at >= policy.give_up_after
}

// An endpoint that has just taken an event keeps its whole backlog, however old that is.
pub proof fn a_success_expires_nothing(
  queued_at: Moment,
  pace: Pace,
  reply: Reply,
  policy: Policy,
  now: Moment,
) {
  require reply is :status(200..=299, _)
  claim not has_expired(queued_at, pace, pace.after(reply, policy, now), policy, now)
}
