# courier

A worker that posts events to customers' endpoints in order. It backs away from failing ones, and probes them gently before it releases their backlog.

Build it with `stet release -o out/courier`, and ship the whole folder.

    out/courier run state <<'END'
    {"type":"subscribe","account":"ann","id":"billing","url":"https://ann.example/hook","kinds":["invoice.*"]}
    {"type":"event","id":"e1","account":"ann","kind":"invoice.paid","payload":{"cents":1200}}
    {"type":"drain"}
    END
    out/courier status state                  # the counts, and how each endpoint is doing
    out/courier history state --account ann   # each delivery and its attempts

`run` keeps everything in the folder, here state/, and carries on from what's there. The other two commands can be used while it runs. `out/courier run --help` lists the waits and limits. `history` takes `--account`, `--event`, `--subscription` and `--status` (`pending`, `delivered` or `abandoned`), which all narrow it together.

`--keep` is how long the history goes back, and is the only option that the folder remembers. A run without it uses the last one that the folder was given, or three days if there's no record of one. One that's given takes effect at once.

## Requests
`run` reads one request from each line of standard input. Besides those above, there are:

    {"type":"resend","event":"e1","subscription":"billing"}
    {"type":"skip","event":"e1","subscription":"billing"}
    {"type":"unsubscribe","account":"ann","id":"billing"}
    {"type":"hold","account":"ann","id":"billing"}
    {"type":"recover","account":"ann","id":"billing","since":"2027-01-06T09:00:00Z"}
    {"type":"release","account":"ann","id":"billing"}

It prints one line for each, in order, once the request is on disk. That line's `result` is `accepted`, `done`, `duplicate` or `refused`. A request with a name that it doesn't have is refused, with a reason such as `"sinse": unknown name`. Events and drains ignore such names.

A drain, SIGTERM or Ctrl-C lets the posts in flight finish, and exits with the rest saved. If the input ends without a drain, the worker goes on until no post is in flight and nothing is pending, except at held endpoints.

An address belongs to one account at a time, which may have several subscriptions there. A subscribe is refused with `another account uses that address` while another has a subscription or a pending delivery at it. A customer with two accounts can add a query, such as `?account=bob`.

A subscription's pending deliveries follow it. If you subscribe again with a new address, they move to the end of that endpoint's backlog, in order. If you unsubscribe, they're abandoned, and can be resent after you subscribe again. A post in flight is left to finish first, and counts if it gets a 2xx.

## Sending lines again
A worker can end when it has saved lines but not answered them. To be safe:

1. **Give every request but an event or a drain a `request_id` of its own.** It's text like any other id. These ids are shared by all accounts, and are separate from event ids.

        {"type":"unsubscribe","account":"ann","id":"billing","request_id":"r1"}
        {"type":"subscribe","account":"ann","id":"billing","url":"https://ann.example/hook","kinds":["*"],"request_id":"r2"}
        {"type":"event","id":"e2","account":"ann","kind":"invoice.paid","payload":{"cents":900}}

2. **If the worker ends, send the next one every line that wasn't answered,** in the same order and with the same ids. A request that was saved changes nothing, and gets its first answer, even if that was a refusal. Spacing and the order of names don't matter. An event that was saved is a `duplicate`. A drain would drain the new worker too.

3. **Do that within `--keep` of first sending them.** An id is remembered for that long from its first use, and after that its request is carried out again.

A different request with an id that's remembered is refused with `another request has that id`. A line that can't be read doesn't use its id up. So to ask again after a refusal, such as a skip's during a post, use a new id.

**A request without a `request_id` is carried out each time that it comes, so it isn't safe to send again.** Above, the second unsubscribe would abandon e2, which would then be called a `duplicate`, and never be posted unless it was resent or recovered.

## After a bad deploy
At 09:00 ann deploys a bug, and her endpoint starts to answer some events with a 400. The worker gives those up, and goes on to the next.

1. **Hold her subscription.** From the answer on, nothing more is posted to its address, for any subscription, though a post in flight finishes. New events join the backlog, and none expires. The hold lasts through restarts, and follows the subscription to a new address.

        {"type":"hold","account":"ann","id":"billing"}

2. **See what was lost.** `status` shows the endpoint as `held`, and each line of the history has a `since`, which is when it was abandoned.

        out/courier status state
        out/courier history state --account ann --subscription billing --status abandoned

3. **Let her repair it, and recover what was lost.** Leave out `since` to take all that's in the history. That only goes back as far as `--keep`, even on hold, so if the repair takes long, recover first.

        {"type":"recover","account":"ann","id":"billing","since":"2027-01-06T09:00:00Z"}

    The answer, such as `{"result":"accepted","deliveries":500}`, says how many were queued. They go back among the waiting ones, in the order in which their events were accepted, so e1 and e4 into e2, e3, e5 gives e1, e2, e3, e4, e5. If e2 is being posted or has been tried there, it stays first. What she has already taken isn't posted again, so the sooner the hold, the fewer events she gets out of order.

4. **Release it.** Posts start again, unless another subscription at that address is on hold. An endpoint that was paused is still paused, until a probe succeeds.

        {"type":"release","account":"ann","id":"billing"}

5. **Check that it has caught up.** This prints nothing once it has. If step 2 then shows that some were rejected again, go round once more.

        out/courier history state --account ann --subscription billing --status pending

A hold also serves by itself, for maintenance, and a recover needs no hold.

## When an event is stuck
Ann's endpoint answers e1 with a 500 every time. Nothing behind it is posted until it has failed 100 times, which takes about eight hours.

1. **Find it.** `status` shows her endpoint as `retrying` or `paused`, with a backlog. Of the pending deliveries with that `url`, the stuck one has the latest `attempts`. Those behind it usually have none, so the `grep` leaves them out.

        out/courier status state
        out/courier history state --account ann --status pending | grep -v '"attempts":\[\]'

2. **Skip it,** by that line's `event` and `subscription`. Any pending delivery can be skipped, wherever it is in its backlog, and on hold too. The event's deliveries to other subscriptions are left alone.

        {"type":"skip","event":"e1","subscription":"billing"}

    | If the delivery | The answer is |
    |-|-|
    | is waiting | `done`. No other answer changes anything |
    | has a post in flight | refused, with `that delivery is being posted`. Ask again once the post has ended |
    | is already abandoned as `skipped` | `duplicate` |
    | has ended in any other way | refused, with `that delivery has ended` |
    | is unknown | refused, with `the history has no such delivery` |

3. **Check that the rest go out.** If e1 was first, and was waiting to be tried again after failing there, the next event is due at once, or after what remains of a Retry-After or of the gap from slowing down. **A paused endpoint stays paused, and keeps its wait,** so the next event is its next probe, within 5 minutes by default. `status` gives the time as `next_post_at`. No other skip changes a wait.

        out/courier status state
        out/courier history state --event e1

The history shows e1 as abandoned, with the reason `skipped`, the time of the skip and the attempts that it had. It can be resent. A recover takes it like any other abandoned delivery, so if it would still get stuck, skip it again.

## Folders from earlier releases
They open with nothing lost or held, but an earlier release can't be relied on to read a folder once this one has run in it. They have no record of their `--keep`, so **give your usual one on the first run,** or their history is cut back to three days.

Accounts that already share an address keep their subscriptions there, and go on sharing its backlog and its pause, so one's failures can still cost the other its events. Neither can hold its subscription, or subscribe there again, even to change its kinds, until the other has left. To part them, subscribe one with a query added, which takes its backlog along. `history` shows each delivery's account and address.

Earlier releases left deliveries behind at a subscription's old address. The first `run` moves them to its present one, ahead of those of its deliveries that were queued later, unless that endpoint has already been tried with one. If the subscription has been removed, they're abandoned as `unsubscribed`, and stay in the history to be resent. Until that run, `status` and `history` show them where they were.

## Posts and replies
An endpoint gets a POST of `{"id":…,"subscription":…,"account":…,"kind":…,"payload":…}`. It may get one again after a timeout or a crash, and can tell by the first two fields. Only public addresses are called. To try a local one, set `STET_TREAT_AS_PUBLIC=127.0.0.1/32`.

| Reply | What the worker does, by default |
|-|-|
| 2xx | Counts the event as delivered |
| 429, or 503 with a Retry-After that asks for a wait | Slows down, and retries |
| 400, 413, 422 | Gives up the event |
| 410 | Gives up the event, and pauses the endpoint |
| Anything else, or none in 10 s | Retries after 1, 2, 4 and 8 s, and then pauses the endpoint. Gives up the event at its 100th failure |

A paused endpoint is probed with its oldest event every 5 minutes. After a 2xx, its backlog is released slowly at first. If it takes nothing for three days, its events are given up as they reach that age.

There are 256 places for posts in flight (`--max-in-flight`), or fewer if the worker may not open enough files, and an endpoint that hangs keeps one until the timeout. One account gets at most 192 of them, and so do all the failing endpoints together. The rest are kept for other accounts. An endpoint only counts as failing once a post to it has failed, so healthy ones can still wait for the first timeouts:
- behind their own account's endpoints, if that account's share is full.
- behind other accounts', if enough of those start to hang within one timeout to fill the places. One account can't do that, even beside any number of failing endpoints, but two can. When 1,000 accounts did so at once, another was held up for four timeouts, and then not again.

The backlog and the history are held in memory too. A million deliveries with 200-byte payloads took 1.2 to 1.4 GB, and about 7 s to accept, and a million request ids took 0.35 GB. Now and then the worker stops to write all of that out, which takes twice the memory of the payloads. With 1 GB of payloads it stopped for 4 s, and with 2 GB for 12 s. Each post in flight has its own copy of its payload. A new address or an unsubscribe searches the old endpoint's whole backlog, and moving a million deliveries stopped the worker for 0.6 s. Recovering 100,000 into a backlog of a million stopped it for 0.5 s. Until the next snapshot, each start, `status` and `history` repeats that work. A recover also searches the whole history, even if it finds nothing. Among a million deliveries that took 0.01 s, or 0.12 s if all of them had been abandoned by another account's subscription with the same id, so send thousands of recovers a few at a time. A skip searches its backlog from the front, which took 6 ms at the end of a million. That's also repeated until the next snapshot, and 1,000 such skips at once stopped the worker for 6 s, so send those a few at a time too. Cutting the history back visits only what it drops, so a short `--keep` costs nothing for what's pending. Dropping a million deliveries that had ended at once stopped the worker for 0.6 s.

## What's proved
The numbers are those of the rules in NOTES.md. The *ledger* is the worker's record of subscriptions, deliveries and backlogs, and each request or reply is turned into *changes* to it.

Several rules share these gaps, which are only tested:
- Reading a request and passing it to the proved code.
- That a request, a reply or a restart makes just the changes that it should, beyond what's said of it below. For example, only the change for a resend or a recover can bring back a skipped delivery, but it isn't proved that a release or a restart never makes one.
- That a wait, once set, lasts through a restart and through other requests, except where that's said below.
- That a post really starts once it's due and has a place.
- That anything lasts through a kill.

The rules, where what's said of a request is for one that has no `request_id`, or a new one:
- **Order (1).** Deliveries join a backlog at its end, and leave from its front once they've succeeded or been given up. The only exceptions are a recover, a skip, and moving or abandoning a subscription's deliveries. Moving or abandoning keeps the order of those that go and of those that stay, and never takes one that's being posted.
- **Posts (1, 2).** Each post goes to an endpoint's address, and carries the first delivery in its backlog. It's one POST, with a timeout and no redirects, and nothing else uses the network. That the endpoint has no post in flight, and that its wait is over, is checked before every post. The JSON in the body, the clock, and passing posts and replies between the worker's tasks, are only tested.
- **Replies (2, 3).** The delivery that was posted counts as delivered just if the reply is a 2xx, and no other does. A 2xx ends a pause, and no other reply does, nor a restart, nor forgetting old history. Any other reply from a paused endpoint sets a wait of at least `--probe-every`, and no reply sets one that's shorter than its Retry-After. Reading that header, how long a backoff is, and when a delivery is abandoned, are only tested.
- **Counts (3).** Each pending delivery waits exactly once, in its own endpoint's backlog, and nothing else waits there. Delivered, abandoned and pending always add up to the number matched. Forgetting old history changes no count.
- **Saving (4).** The worker saves its list of changes to the journal before it gives the answers or starts the posts that came with them. That no change is left off the list, and that it's saved whole or not at all and can be read back, is only tested.
- **Matching (5).** An event whose id is new is accepted, and becomes pending for exactly those subscriptions of its own account that want it, at their addresses. A resend is done just if its delivery has ended, is in the history and is still wanted, and goes to the subscription's present address. Storing or removing a subscription changes no other. Which kinds a pattern wants is only tested.
- **One account at an address (5).** A subscribe is refused just if another account has a subscription or a post in flight at that address, and then changes nothing. That no other delivery of another account can be waiting there is only tested.
- **A new address or an unsubscribe (7, 8).** A subscribe moves the deliveries that wait at the subscription's earlier address to the new one, and only resets their failures. An unsubscribe abandons them. Neither changes any other delivery. A post in flight is marked to move or be abandoned too, and it's proved that the mark is obeyed unless the post gets a 2xx. Making that mark, keeping the others waiting until the post ends, and where each goes in the new backlog, are only tested, so rules 7 and 8 as a whole are too.
- **Holds (9).** A hold is done just if the subscription exists, and no other account has a subscription or a post in flight at its address. It lasts until its release or an unsubscribe, even through a new address or a restart from the saved ledger. That an address isn't held is checked before every post. A release takes that subscription off hold, and no other. That an address is free once a hold has left it, that a release keeps a pause, and that nothing expires on hold or for the time spent there, are only tested.
- **Recovering (10, 11).** A recover makes pending, at the subscription's present address, exactly those of its abandoned deliveries that it still wants and that `since` allows. It does so in one change, and leaves alone every other delivery, the number matched, and each endpoint's pause, wait and post in flight. What was waiting keeps its order, and a first delivery that's known to have been tried stays first. A backlog that was in its events' order, apart from that one, still is. That the recovered ones are in order is checked on every recover. Knowing whether the first has been tried, that events are numbered in the order in which they were accepted, and the number in the answer, are only tested.
- **Skipping (12, 13).** A skip is done just if its delivery is pending and isn't being posted, and otherwise changes nothing. That delivery is then abandoned as `skipped`, with its attempts, and is in no backlog, so no post carries it. While it's in the history, only the change for a resend or a recover makes it pending again. No other delivery changes, and the rest of every backlog keeps its order. Which answer is given when it isn't `done` is only tested.
- **The wait after a skip (2).** A skip leaves each endpoint's pause, run of failures and gap between posts alone, and lengthens no wait. It can only shorten the wait of an endpoint that isn't paused, where its delivery was first. The formula for the new wait is proved to keep a Retry-After and the gap, and to drop the backoff after a 500. That a skip uses it, at the right times and with the right reply, isn't proved. So it's only tested that a skip obeys a Retry-After and the gap, and otherwise makes the next event due at once.
- **Places (6).** Each post takes a place, and no more are taken than there are. One account's healthy endpoints get at most three quarters of them, rounded up, and so do all the failing endpoints together. With at least 8 places, one account and the failing endpoints can't take them all between them. Whose share a post counts against, and that `--max-in-flight` sets the number, are only tested.
- **Keeping history (15).** A start takes the `--keep` that it's given, and otherwise leaves the folder's as it was. A cut drops no delivery that's pending or that ended within that time, and no event or request id that came within it. No other change drops any. That a cut does drop what's older, on time, and that the default is three days, are only tested.
- **Repeats (16).** While a `request_id` is remembered, a request that has it changes nothing. It gets the first answer if it's the same request, and is otherwise refused. Any other request is carried out once, and its id is remembered with that answer. That the id is saved together with what the request changed is only tested.

## What's checked at run time
- The ledger refuses a change that doesn't fit, such as a second post to an endpoint, one that's early, held back or to a held endpoint, a reply with no post, or a recover whose deliveries are out of order. The worker then panics before it has saved or sent anything of that round. So the proofs above show that it never makes such a change, and only tests show that it doesn't panic.
- A snapshot is checked against the ledger's rules when it's read, and so is each change that follows it.

## What's only tested
- **The parts together.** src/model.tests compares each answer, post, wait and status with a model, through changed subscriptions, resends, holds, recovers, skips, expiry, drains, restarts and too few places. It also checks that no endpoint waits for a place that it's entitled to, that each subscription's events are posted in order and to its present address, and that no address comes to be shared.
- **What's done with an earlier release's folder.** src/strays.tests draws such folders, src/endpoints.tests has the cases of a snapshot that doesn't say what has been tried, and src/ledger.tests reads one that the last release wrote.
- **That no answered event is lost or reordered** by a kill, a power cut, a bad disk or a failing endpoint, in simulation. That includes the middle of a snapshot, with a paused endpoint and a post in flight, a new address or an unsubscribe during a post, a hold followed by a recover, skips, and marked requests that are sent again. test/deliver.py kills and drains the built program.
- **That endpoints that hang don't hold up another account's,** within the limit that's given above. test/hanging.py tries the built program with 1,000 of them.
- **That a large recover, or a skip in a large backlog, is quick.** test/recovering.py puts 100,000 deliveries into a backlog of a million in the built program, and then kills it. test/skipping.py skips 100 in such a backlog, and kills it too.
- **That a short `--keep` doesn't make a backlog slow (14).** test/short_keep.py compares the built program with the default, for a million pending at one endpoint, and for backlogs of many subscriptions or endpoints, down to `--keep 1us`.
- **That sending unanswered lines again is as if each was sent once,** for drawn lines and wherever the worker ended.
- **That a low limit on open files doesn't make posts fail.** test/open_files.py tries the built program over HTTP and HTTPS.
- Reading requests and options and passing them to the proved code, waking in time, the spelling of addresses, signals, and the reports and their order.

Hosts whose names are slow to look up, or that have several addresses, haven't been tried.
