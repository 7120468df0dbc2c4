// A snapshot from before recovers doesn't say whether a backlog's first delivery has been tried
// there, so this guesses. README.md, in this folder, lists the kinds of old folder.
part of endpoints

// A move or a resend clears the failures, so any that are left were here. Other endings that leave
// a delivery pending aren't counted, but they do give the endpoint a wait.
fn seems_tried(first: Delivery, pace: Pace) -> Bool {
  if first.failures > 0 { return true }
  last = first.attempts.last() else return false
  pacing.meaning(last.reply) is :slow_down | :unknown
    and (first.resends == 0 or last.at >= first.since)
    and pace.next_at > pace.decided_at
}
