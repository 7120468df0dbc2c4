# Notes

## Open questions
None.

## Rules that must always hold
1. An endpoint never gets an event until the previous one has succeeded or been given up.
2. A paused endpoint gets one probe at a time, with a wait between them, and its backlog stays put until a probe succeeds.
3. Every event and matching subscription is counted exactly once, as delivered, abandoned or pending.
4. An event that was accepted is never lost, whether the worker is drained, is killed or loses power.
5. A customer gets every event that it subscribed to, and never another account's.
6. A failing endpoint doesn't hold up the others.
7. However often its address changes, a subscription's deliveries are posted in the order in which they were queued. A recovered one was queued at the place that it was given.
8. Once an unsubscribe or a new address has been answered, no post for that subscription starts at the address that it left, even after a kill, unless it subscribes there again.
9. From the answer to a hold until its release or an unsubscribe, no post starts at that subscription's address, even after a kill.
10. A recover queues all of its deliveries or none, even across a kill. Each is still counted once, and the others keep their order.
11. A backlog that was in the order in which its events were accepted is still so after a recover, apart from a first delivery that has been tried.
12. Once a skip is answered `done`, that delivery isn't posted again unless it's resent or recovered, even after a kill.
13. A skip ends no other delivery, and the rest keep their order.
14. However short `--keep` is, one account's backlog doesn't hold up another's posts.
15. Nothing leaves the history sooner than the folder's latest `--keep` allows.
16. While its `request_id` is remembered, a request is carried out only once, even across a kill.

For rules 1 and 2, an endpoint has given up a delivery that moved away from it. For rules 8, 9 and 12, a repeat's answer isn't a new one: it tells of the first time, whatever has been asked since.

Three of these have limits, which README.md describes under "Limits and warnings". The one exception to rule 5 is an address that accounts share in an old folder, which no request can bring about. Rule 6 is limited by that, by endpoints that have just begun to hang, and by a post that's left behind (see below). Rule 14 is limited by the work that stops the worker.

## Other rules
These are the ones that neither SPEC.md nor README.md gives.

### Requests
- An endpoint is the same whatever the case of its host or the spelling of its default port. Other spellings, such as `%7E` for `~`, make another.
- Only later events are matched against a subscription that has been replaced. If two subscriptions at one endpoint match an event, it's posted twice.
- Event ids are shared by all accounts. An event that comes again is a `duplicate` for as long as it's in the history, and a different event with its id is refused.
- A line is refused if an id, an account, a kind or an address has half of a surrogate pair, such as `\ud83d`.
- A request is refused for its first unknown name, whatever else is wrong with its values. A `request_id` or a `since` of `null` is refused.
- A repeat is the same request if it reads the same, so its address or its `since` may be spelled another way, but its kinds have to be in the same order. Its id is free exactly `--keep` after its first use, counting the time when no worker ran. A repeat or a clash doesn't prolong that.
- A hold, a release or a recover is refused with `no such subscription` if there's none. A hold is also refused wherever a subscribe would be. Otherwise a hold or a release is `done`, even if nothing changes, and one release undoes any number of holds.

### Moves and unsubscribes
- Deliveries move whatever the subscription's kinds are now. They keep their age and attempts, with their failures back at zero, and it isn't a resend. Each endpoint keeps its own pause and wait, whoever leaves or takes it.
- A post that's in flight at a move or an unsubscribe is *left behind*, and the answer doesn't wait for it.
  - Until it ends it's pending, so its address isn't free, and a resend of it is a `duplicate`. None of the subscription's other events is posted, and whatever is behind them at the new address waits too, for at most one timeout.
  - Its reply counts toward the old endpoint's pause and wait, and a 2xx counts as delivered there.
  - After any other ending, even a 400, a 410 or a crash, it's abandoned if there was an unsubscribe. Otherwise it joins the backlog anew, ahead of the subscription's others, even recovered ones. Both are so even if the subscription has come back meanwhile.

### Holds
- A held endpoint gets no probes either. `status` lists every held one, with no `next_post_at`, and those that are otherwise unused come last.
- A hold that follows its subscription to a new address no longer holds the old one.
- A wait runs on during a hold, and a release doesn't shorten it, but the part that's spent on hold doesn't count as failing. A delivery's age runs on too. So if an endpoint had already taken nothing for three days, and its first probe after the release fails, whatever is three days old by then expires.

### Resends, recovers and skips
- A resend is refused if the subscription no longer wants the event, and is a `duplicate` if the delivery is pending. Its age and its failures start again, and it then counts by how it ends, even if it had been delivered before. Its body is the same, so an endpoint that drops repeats will drop it.
- A recover takes the abandoned deliveries that the subscription still wants, whatever the reason, or with `since` just those abandoned at or after then. Each is a resend in every way but its place, and the endpoint keeps its pause and wait.
- `since` is any RFC 3339 time, even one that its offset takes outside the years 0 to 9999. It may have a space for its `T`, and is read to the microsecond. Anything else is refused, including an offset such as `+0100`.
- A recovered delivery goes just ahead of the first waiting one, of any subscription, whose event was accepted later, or else at the end. The backlog's first delivery is passed over if it's being posted, or has been since it last joined this backlog.
- A skip only shortens a wait if its delivery's latest post failed there, since it last joined the backlog. So the wait after a crash stays, as does the gap after a good probe. The endpoint's run of failures stays too, so its next failure backs off further and may pause it. The part of a wait that a skip takes away doesn't count as failing.

### Waiting and giving up
- A 401, a 404 and a private address count as failures.
- Retry-After is obeyed on any reply, for up to a day. A 503 is a failure if its Retry-After is 0 or has passed.
- Slowing down doubles the gap between posts, from `--first-delay` up to `--probe-every`, and each success halves it. It doesn't count as a failure.
- If a probe's event is given up, by its reply, its last failure or expiry, the endpoint stays paused. Its next event is the next probe, a whole wait later.
- Deliveries only expire from the front of a backlog, so old ones wait for any recovered ones ahead of them. None expires at an endpoint that works, however far behind it is.
- A post that was in flight at a crash is made again after `--timeout`, and doesn't count as a failure. That wait is the endpoint's, so a delivery that moves to another doesn't have it.
- An endpoint that goes on working on a post after the timeout may finish it after later ones. The worker can't prevent that.
- A stop of the worker adds at most one wait to the time that an endpoint has been failing, so it doesn't expire a backlog.
- Setting the date during a run changes neither the waits nor the history's times, which count on from the date at which the run began. Setting it back between runs only starts a wait again.

### Places
- `--max-in-flight` can be at most 65,535. Each place needs 5 open files, and the worker 32 more. Under a lower hard limit (`ulimit -Hn`) it uses fewer places and says so, or exits with 1 if there's room for none. A limit of 1,024 gives 198.
- A post counts against the account whose event it is, and is never cut short. A free place goes to the account that has the fewest, and an account has to leave as many free as its healthy endpoints have taken, up to a quarter of them. Failing endpoints, which are those that are paused or whose last post failed, compete for an eighth. Beyond that they come after every healthy one, and leave a quarter free, so their retries and probes can be late.

### The history and the status
- The history is cut back ten times in each `--keep`, though an idle worker wakes for that at most once a second, so a delivery can stay a little longer. It then stays in the counts, and its bytes stay on disk until the next snapshot.
- A failing or paused endpoint stays in the status until it succeeds, even if nothing subscribes it any more.

### Stopping and exit codes
- Until a drain has finished, requests are still taken and answered, and their deliveries wait for the next run. It waits five seconds for its answers to be read. With a slower reader it exits with 1, and the last requests are saved but not answered.
- `run` exits with 1 if its folder is in use or can't be written, or if after a crash the disk has no room for a copy of the journal. It drains and then exits with 1 if its input or output fails. Refused lines and abandoned deliveries don't change the exit code.
- `status` and `history` exit with 1 if just one of journal.0 and journal.1 is missing, and name it. With neither, they say that no worker has run. `run` makes the missing file again if it was the spare one, and otherwise says that the journal is damaged.

### Old folders
src/old_folders/README.md names their kinds.
- In a folder from before moves, a delivery at an address that its subscription has left is placed by the time at which it was queued, and then by its event's place in the history. So it can be out of order if the date was set back between runs, or if it was queued in the same instant as a resend.
- In a snapshot from before recovers, a first delivery that moved after a 429, a 503 that asked for a wait, or a crash, counts as tried if its new endpoint's last reply set a wait too, since rule 1 comes first.
