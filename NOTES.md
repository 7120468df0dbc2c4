# Notes

## Open questions
None.

## Rules that must always hold
1. An endpoint never gets an event until the previous one has succeeded or been given up.
2. A paused endpoint gets one probe at a time, with a wait between them, and its backlog stays put until a probe succeeds.
3. Every event and matching subscription is counted exactly once, as delivered, abandoned or pending.
4. An event that was accepted is never lost, whether the worker is drained, is killed or loses power.
5. A customer gets every event that it subscribed to, and never another account's.
6. A failing endpoint doesn't hold up the others. The limits of that are in the rules below on shared addresses, on a post that was left behind and on endpoints that hang.
7. However often its address changes, a subscription's deliveries are posted in the order in which they were queued. A recovered one was queued at the place that it was given.
8. Once an unsubscribe or a new address has been answered, no post for that subscription starts at the address that it left, even after a kill, unless it subscribes there again.
9. From the answer to a hold until its release or an unsubscribe, no post starts at that subscription's address, even after a kill.
10. A recover queues all of its deliveries or none, even across a kill. Each is still counted once, and the others keep their order.
11. A backlog that was in the order in which its events were accepted is still so after a recover, apart from a first delivery that has been tried.
12. Once a skip is answered `done`, that delivery isn't posted again unless it's resent or recovered, even after a kill.
13. A skip ends no other delivery, and the rest keep their order.
14. However short `--keep` is, one account's backlog doesn't hold up another's posts.
15. Nothing leaves the history sooner than the folder's latest `--keep` allows.
16. While its `request_id` is remembered, a request is carried out only once, even across a kill.

For rules 1 and 2, an endpoint has given up a delivery that moved away from it. For rules 8, 9 and 12, a repeat's answer isn't a new one: it tells of the first time, whatever has been asked since.

## Other rules
- An endpoint is an address, whatever the case of its host or the spelling of its default port. Other spellings, such as `%7E` for `~`, make another endpoint. Subscriptions with the same address share one backlog.
- A subscribe is refused if another account has a subscription or a pending delivery at that endpoint, and then changes nothing. A post in flight is pending, so an address isn't free until it ends.
- Accounts that share an address in an old folder keep their subscriptions and deliveries there. Until one leaves they share its backlog and its pause, so one's events can expire for the other's failures. That's the one exception to rule 5, and no request can bring it about.
- A subscription is named by its account and id. Subscribing again replaces it, and only later events are matched against the new one.
- When a subscribe changes the endpoint, the subscription's pending deliveries move to the end of the new one's backlog, in their order, whatever its kinds are now. They keep their age and attempts, with their failures back at zero, and it isn't a resend.
- An unsubscribe abandons its pending deliveries, with the reason `unsubscribed`. They can be resent after subscribing again.
- A post that's in flight at either request is left to finish, and the request is answered without waiting for it. A 2xx counts as delivered, at the old address. After any other ending, even a 400, a 410 or a crash, its delivery moves ahead of the subscription's others, or is abandoned. That's so even if the subscription has come back meanwhile. Until then it's pending, so a resend of it is a `duplicate`.
- Until that post ends, none of the subscription's other events is posted. Nothing passes them at the new address, so what's behind them waits too, for at most one timeout.
- In an old folder, a delivery that was left behind is placed by the time at which it was queued, and then by its event's place in the history. So it can be out of order if the date was set back between runs, or if it was queued in the same instant as a resend. It never goes ahead of a delivery that the new endpoint has already been tried with, since rule 1 comes first.
- Each endpoint keeps its own pause and wait, whoever leaves or takes it. The reply to a post that was left behind counts toward the old one's.
- If two subscriptions of one endpoint match an event, it's posted twice. The body names the subscription.
- A kind in a subscription is exact, or ends in `*` to match whatever starts with the rest.
- A line is refused if an id, an account, a kind or an address has half of a surrogate pair, such as `\ud83d`. A payload may be any JSON, and is posted as it was written.
- A request with a name that its type doesn't have is refused for the first such name, whatever else is wrong with its values. Events and drains ignore such names.
- A request is the same as the first with its `request_id` if it reads the same, so its address or its `since` may be spelled another way. Its kinds have to be in the same order. A `request_id` of `null` is refused.
- A `request_id` is free again as soon as `--keep` has passed since its first use, counting the time when no worker ran. A repeat or a clash doesn't prolong that.
- Event ids are shared by all accounts. An event that comes again is a `duplicate` for as long as it's in the history, and a different event with its id is refused.
- A resend joins the end of the backlog, at the subscription's present address, with its failures back at zero. It's refused if the subscription no longer wants the event, and is a `duplicate` if the delivery is pending.
- A resend isn't counted again. The delivery goes back to pending, and then counts by how the resend ends, even if it had been delivered before.
- A resend's body is the same as the original's, so an endpoint that drops repeats will drop it.
- A hold, a release or a recover is refused with `no such subscription` if there's none. Otherwise a hold or a release is `done`, even if nothing changes, and one release undoes any number of holds.
- A hold is refused with `another account uses that address` wherever a subscribe would be, so also until the last post of an account that has left the address ends.
- An endpoint is held while any subscription at it is on hold. It gets no post or probe, though deliveries still join its backlog. A post in flight finishes as usual, and the answer doesn't wait for it.
- A hold stays with its subscription through restarts and through subscribing again. At a new address it holds that endpoint, and no longer the old one. An unsubscribe ends it.
- Nothing expires at a held endpoint, and the part of a wait that's spent on hold doesn't count as failing. The wait itself runs on, and a release neither shortens it nor ends a pause.
- A delivery's age runs on during a hold. So if an endpoint had already taken nothing for three days, and its first probe after the release fails, whatever is three days old by then expires.
- A hold doesn't keep the history from being cut back, so what was abandoned has to be recovered within `--keep`.
- If the input ends without a drain, the worker exits once no post is in flight and everything pending is at held endpoints.
- `status` lists every held endpoint, with the state `held` and no `next_post_at`. Those that are otherwise unused come last.
- A recover resends each of the subscription's abandoned deliveries that's in the history and that it still wants, whatever the reason, or with `since` just those abandoned at or after then. Each counts as a resend in every way but its place. It needs no hold, and the endpoint keeps its pause and wait.
- `since` is any RFC 3339 time, even one that its offset takes outside the years 0 to 9999. It may have a space for its `T`, and is read to the microsecond. Anything else is refused, including `null` and an offset such as `+0100`.
- Recovered deliveries keep the order in which their events were accepted. Each goes just ahead of the first waiting delivery, of any subscription, whose event was accepted later, or else at the end.
- The backlog's first delivery stays first, and is passed over in finding those places, if it's being posted or has been posted since it last joined this backlog. A post that was left behind still moves ahead of what its subscription recovered meanwhile. It has then joined anew, even if the subscription has come back to the same address.
- An earlier release's snapshot doesn't say where an attempt was made. So a first delivery that moved after a 429, a 503 that asked for a wait, or a crash, counts as tried if its new endpoint's last reply set a wait too, since rule 1 comes first.
- Deliveries only expire from the front of a backlog, so old ones wait for any recovered ones ahead of them, whose age has started again.
- A skip only shortens a wait if its delivery was first, its latest post was there and failed, and the endpoint isn't paused. So the wait after a crash stays, and so does one that was set before the delivery last joined the backlog. A Retry-After and the gap between posts, including the gap after a good probe, still count from that reply.
- A skip doesn't end a paused endpoint's wait, even before its first probe. The next event is its next probe.
- A skip leaves the endpoint's run of failures as it is, so the next failure backs off further, and may pause it. The part of a wait that a skip takes away doesn't count as failing.
- `--max-in-flight` can be at most 65,535. Each place needs 5 open files, and the worker 32 more. Under a lower hard limit (`ulimit -Hn`) it uses fewer places and says so, or exits with 1 if there's room for none. A limit of 1,024 gives 198.
- An account has to leave as many of the `--max-in-flight` places free as its healthy endpoints already hold, up to a quarter of them. A free place goes to the account that holds the fewest. A post counts against the account whose event it is.
- An endpoint is failing if it's paused or its last post failed. Failing endpoints compete for an eighth of the places. Beyond that they come after every healthy one, and leave a quarter free, so their retries and probes can be late.
- Nothing tells an endpoint that hangs from a healthy one until a post to it has timed out, and no post is cut short. So a healthy endpoint can wait for those first timeouts, if they're its own account's, or if two or more other accounts fill the places between them.
- A backlog has no limit. An endpoint that works, but more slowly than its events come, never has any expire. Whatever `--keep` is, a large backlog makes snapshots, moves and recovers stop the worker for longer, as does forgetting one that ended all at once. That's the limit of rule 14. A post that's still connecting then can time out and count as a failure.
- A run of rejections doesn't pause an endpoint. One that answers everything with a 400 loses its whole backlog in seconds, and a recover brings it back.
- A failed probe only moves a paused endpoint's backlog on by giving up, at a 400, 410, 413 or 422, at the last allowed failure or by expiry. The endpoint stays paused, and its next event is the next probe, a whole wait later.
- Posts aren't signed. A customer can only tell that one is ours by a secret in its address.
- Redirects aren't followed, and count as failures. So do a 401 and a 404, and a private address.
- Retry-After is obeyed on any reply, for up to a day. A 503 is a failure if its Retry-After is 0 or has passed.
- Slowing down doubles the gap between posts, from `--first-delay` up to `--probe-every`, and each success halves it. It doesn't count as a failure.
- A post that was in flight at a crash is made again after `--timeout`, and doesn't count as a failure. That wait is the endpoint's, so a delivery that moves to another doesn't have it.
- An endpoint that goes on working on a post after the timeout may finish it after later ones. The worker can't prevent that.
- A stop of the worker adds at most one wait to the time that an endpoint has been failing, so it doesn't expire a backlog. Setting the date doesn't shorten a wait during a run, and setting it back between runs only starts the wait again.
- A failing or paused endpoint stays in the status until it succeeds, even if nothing subscribes it any more.
- The history's times count on from the date at which the run began, even if the date is set meanwhile.
- Until a drain has finished, requests are still taken and answered, and their deliveries wait for the next run.
- A drain waits five seconds for its answers to be read. With a slower reader it exits with 1, and the last requests are saved but not answered.
- A delivery is forgotten once `--keep` has passed since it ended, but stays in the counts.
- A run without `--keep` uses the last one that its folder was given, or three days if there's no record of one, as in an earlier release's folder. One that's given takes effect at once. No other option is remembered.
- While a worker runs, history is cut back ten times in each `--keep`, though an idle one wakes for that at most once a second. So a delivery can stay a little longer than `--keep`. Its bytes stay on disk until the next snapshot.
- A journal that has lost its end, as in a copy that was cut short, looks like one after a power cut. The worker goes on without the lost events, and may not say so.
- `status` and `history` exit with 1 if just one of journal.0 and journal.1 is missing, and name it. With neither, they say that no worker has run. `run` makes the missing file again if it was the spare one, and otherwise says that the journal is damaged.
- `run` exits with 1 if its folder is in use or can't be written, or if after a crash the disk has no room for a copy of the journal. It drains and then exits with 1 if its input or output fails. Refused lines and abandoned deliveries don't change the exit code.
