# Notes

## Open questions
- **Two subscriptions of one endpoint match the same event. Is it posted once or twice?** Twice, since the spec counts each event and subscription. The body names the subscription.
- **Is a resend counted again?** No. It moves the delivery back to pending, which then counts by how the resend ends, even if it had been delivered before.
- **How long is the history kept?** Events arrive endlessly, so it can't be forever. A delivery is forgotten three days after it ends (`--keep`), but stays in the counts.
- **Should posts be signed?** The spec doesn't ask for it, so they aren't. A customer can only tell that a post is ours by a secret in its address.
- **What if more endpoints start to hang at once than `--max-in-flight` has places for?** Rule 6 then has a limit, since nothing tells an endpoint that hangs from a healthy one until a post to it has timed out. The worker keeps to `--max-in-flight`, and never cuts a post short. So a healthy endpoint can wait for those first timeouts, if they're its own account's, or if two or more other accounts fill the places between them. README.md has the figures. Keeping places back also means that one account can post to 192 endpoints at once by default, and not 256.
- **Does a failed probe ever move a paused endpoint's backlog on?** Only by giving up, at a 400, 410, 413 or 422, at the last allowed failure or by expiry. The endpoint stays paused, and its next event is the next probe. Rule 2 is read that way, since one bad event could otherwise keep an endpoint paused for days.

## Rules that must always hold
1. An endpoint never gets an event until the previous one has succeeded or been given up.
2. A paused endpoint gets one probe at a time, with a wait between them, and its backlog stays put until a probe succeeds.
3. Every event and matching subscription is counted exactly once, as delivered, abandoned or pending.
4. An event that was accepted is never lost, whether the worker is drained, is killed or loses power.
5. A customer gets every event that it subscribed to, and never another account's.
6. A failing endpoint doesn't hold up the others. An open question above gives the limit of that.

## Other rules
- An endpoint is an address, whatever the case of its host or the spelling of its default port. Subscriptions with the same address share one backlog, even across accounts.
- A subscription is named by its account and id. Subscribing again replaces it, and only later events are matched against the new one.
- Deliveries that are pending when a subscription is changed or removed still go to its old address.
- A kind in a subscription is exact, or ends in `*` to match whatever starts with the rest.
- A line is refused if an id, an account, a kind or an address has half of a surrogate pair, such as `\ud83d`. A payload may be any JSON, and is posted as it was written.
- Event ids are shared by all accounts. An event that comes again is a `duplicate` for as long as it's in the history, and a different event with its id is refused.
- A resend joins the end of the backlog, at the subscription's present address, with its failures back at zero. It's refused if the subscription no longer wants the event, and is a `duplicate` if the delivery is pending.
- A resend's body is the same as the original's, so an endpoint that drops repeats will drop it.
- `--max-in-flight` can be at most 65,535. Each place needs 5 open files, and the worker 32 more. Under a lower hard limit (`ulimit -Hn`) it uses fewer places and says so, or exits with 1 if there's room for none. A limit of 1,024 gives 198.
- An account has to leave as many of the `--max-in-flight` places free as its healthy endpoints already hold, up to a quarter of them. A free place goes to the account that holds the fewest. A post counts against the account whose event it is.
- An endpoint is failing if it's paused or its last post failed. Failing endpoints compete for an eighth of the places. Beyond that they come after every healthy one, and leave a quarter free, so their retries and probes can be late.
- Redirects aren't followed, and count as failures. So do a 401 and a 404, and a private address.
- Retry-After is obeyed on any reply, for up to a day.
- Slowing down doubles the gap between posts, from `--first-delay` up to `--probe-every`, and each success halves it. It doesn't count as a failure.
- A post that was in flight at a crash is made again after `--timeout`, and doesn't count as a failure.
- An endpoint that goes on working on a post after the timeout may finish it after later ones. The worker can't prevent that.
- A stop of the worker adds at most one wait to the time that an endpoint has been failing, so it doesn't expire a backlog. Setting the date doesn't shorten a wait during a run, and setting it back between runs only starts the wait again.
- Until a drain has finished, requests are still taken and answered, and their deliveries wait for the next run.
- While a worker runs, history is cut back ten times in each `--keep`, though an idle one wakes for that at most once a second. So a delivery can stay a little longer than `--keep`. Its bytes stay on disk until the next snapshot.
- `run` exits with 1 if its folder is in use or can't be written, or if after a crash the disk has no room for a copy of the journal. It drains and then exits with 1 if its input or output fails. Refused lines and abandoned deliveries don't change the exit code.
