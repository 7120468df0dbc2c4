# courier
courier delivers webhooks. You tell it which events each customer wants and at what address, and then send it the events. It posts them to each address in order, and keeps them on disk until they've been taken or given up. When an endpoint fails, courier backs away from it, and probes it gently before it sends the backlog.

## Deliver an event
Build the program with `stet release -o out/courier`. To install it elsewhere, copy the whole of out/.

In one terminal, play a customer called ann. Her endpoint prints one post, answers it and exits.

    python3 - <<'END'
    from http.server import BaseHTTPRequestHandler, HTTPServer
    class Hook(BaseHTTPRequestHandler):
        def do_POST(self):
            print(self.rfile.read(int(self.headers["content-length"])).decode())
            self.send_response(204)
            self.end_headers()
    HTTPServer(("127.0.0.1", 8080), Hook).handle_request()
    END

In another, subscribe her and send an event. courier only calls public addresses, so this example needs the variable to let it call a local one.

    STET_TREAT_AS_PUBLIC=127.0.0.1/32 out/courier run state <<'END'
    {"type":"subscribe","account":"ann","id":"billing","url":"http://127.0.0.1:8080/hook","kinds":["invoice.*"]}
    {"type":"event","id":"e1","account":"ann","kind":"invoice.paid","payload":{"cents":1200}}
    END

The worker makes the folder state/, answers each line, delivers the event and exits. The first and last of these lines are its log, on standard error.

    journal: journal wasn't in state, so a new empty one was created there
    {"result":"done"}
    {"result":"accepted","deliveries":1}
    1 delivered, 0 abandoned, 0 pending

Ann's terminal shows the body of the post, and then Python's own log line.

    {"id":"e1","subscription":"billing","account":"ann","kind":"invoice.paid","payload":{"cents":1200}}

An event for one subscription is a *delivery*. `out/courier history state` prints each one, with its attempts.

    {"event":"e1","account":"ann","subscription":"billing","url":"http://127.0.0.1:8080/hook","status":"delivered","since":"2027-01-07T09:30:00.613198Z","resends":0,"attempts":[{"at":"2027-01-07T09:30:00.611655Z","status":204}]}

## Commands
- **`run FOLDER`** is the worker. It keeps everything in the folder, and carries on from what's there. `out/courier run --help` lists its waits and limits.
- **`status FOLDER`** prints the counts, and how each endpoint is doing.
- **`history FOLDER`** prints the deliveries. `--account`, `--event`, `--subscription` and `--status` (`pending`, `delivered` or `abandoned`) all narrow it together.

You can use `status` and `history` while the worker runs.

A drain request, SIGTERM or Ctrl-C lets the posts in flight finish, and the worker then exits with the rest saved. If the input ends without a drain, it goes on until no post is in flight and nothing is pending, except at held endpoints.

`run --keep` says how long a delivery stays in the history once it has ended, and takes effect at once. It's the only option that the folder remembers. A run without it uses the last one that the folder was given, or three days if there's no record of one.

## Posts and replies
An endpoint is an address, and has one backlog. It gets one POST at a time, with a body like the one above. It may get a post again after a timeout or a crash, and can tell by `id` and `subscription`. Its reply decides what happens next.

| Reply | What the worker does, by default |
|-|-|
| 2xx | Counts the event as delivered |
| 429, or 503 with a Retry-After that asks for a wait | Slows down, and retries |
| 400, 413, 422 | Gives up the event |
| 410 | Gives up the event, and pauses the endpoint |
| Anything else, even a redirect, or none in 10 s | Retries after 1, 2, 4 and 8 s, and then pauses the endpoint. Gives up the event at its 100th failure |

A paused endpoint is probed with its oldest event every 5 minutes. After a 2xx, its backlog is sent slowly at first. If it takes nothing for three days, its events are given up as they reach that age.

## Requests
`run` reads one request from each line of standard input, and prints one answer for each, in order, once the request is on disk. The answer's `result` is `accepted`, `done`, `duplicate` or `refused`.

| `type` | Its other names | What it does |
|-|-|-|
| `subscribe` | `account`, `id`, `url`, `kinds` | Adds a subscription, or replaces the one with that account and id. A kind is exact, or ends in `*` to match whatever starts with the rest |
| `event` | `id`, `account`, `kind`, `payload` | Queues the event for each of its account's subscriptions that wants it. The payload may be any JSON, and is posted as it was written |
| `unsubscribe` | `account`, `id` | Removes a subscription |
| `resend` | `event`, `subscription` | Queues a delivery that has ended again, at the end of the backlog at the subscription's present address |
| `skip` | `event`, `subscription` | Gives up a pending delivery |
| `hold`, `release` | `account`, `id` | Stops the posts to a subscription's address, and starts them again |
| `recover` | `account`, `id`, and optionally `since` | Resends all of a subscription's abandoned deliveries |
| `drain` | | Stops the worker |

A request with a name that it doesn't have is refused, with a reason such as `"sinse": unknown name`. Events and drains ignore such names.

A subscription's pending deliveries follow it. If you subscribe again with a new address, they move to the end of that endpoint's backlog, in order. If you unsubscribe, they're abandoned as `unsubscribed`, and can be resent after you subscribe again. A post in flight is left to finish first, and counts if it gets a 2xx.

An address belongs to one account at a time, which may have several subscriptions there. A subscribe is refused with `another account uses that address` while another has a subscription or a pending delivery at it. A customer with two accounts can add a query, such as `?account=bob`.

## Sending lines again
A worker can end when it has saved lines but not answered them. To be safe:

1. **Give every request but an event or a drain a `request_id` of its own.** It's text like any other id. These ids are shared by all accounts, and are separate from event ids.

        {"type":"unsubscribe","account":"ann","id":"billing","request_id":"r1"}
        {"type":"subscribe","account":"ann","id":"billing","url":"https://ann.example/hook","kinds":["*"],"request_id":"r2"}
        {"type":"event","id":"e2","account":"ann","kind":"invoice.paid","payload":{"cents":900}}

2. **If the worker ends, send the next one every line that wasn't answered,** in the same order and with the same ids. A request that was saved changes nothing, and gets its first answer, even if that was a refusal. Spacing and the order of names don't matter. An event that was saved is a `duplicate`. A drain would drain the new worker too.

3. **Do that within `--keep` of first sending them.** An id is remembered for that long from its first use, and after that its request is carried out again.

A different request with an id that's remembered is refused with `another request has that id`. A line that can't be read doesn't use its id up. So to ask again after a refusal, such as a skip's during a post, use a new id.

**A request without a `request_id` is carried out each time that it comes, so it isn't safe to send again.** Above, the second unsubscribe would abandon e2, which would then be called a `duplicate`, and never be posted unless it was resent or recovered.

## After a bad deploy
At 09:00 ann deploys a bug, and her endpoint starts to answer some events with a 400. The worker gives those up, and goes on to the next.

1. **Hold her subscription.** From the answer on, nothing more is posted to its address, for any subscription, though a post in flight finishes. New events join the backlog, and none expires. The hold lasts through restarts, and follows the subscription to a new address.

        {"type":"hold","account":"ann","id":"billing"}

2. **See what was lost.** `status` shows the endpoint as `held`, and each line of the history has a `since`, which is when it was abandoned.

        out/courier status state
        out/courier history state --account ann --subscription billing --status abandoned

3. **Let her repair it, and recover what was lost.** Leave out `since` to take all that's in the history. That only goes back as far as `--keep`, even on hold, so if the repair takes long, recover first.

        {"type":"recover","account":"ann","id":"billing","since":"2027-01-06T09:00:00Z"}

    The answer, such as `{"result":"accepted","deliveries":500}`, says how many were queued. They go back among the waiting ones, in the order in which their events were accepted, so e1 and e4 into e2, e3, e5 gives e1, e2, e3, e4, e5. If e2 is being posted or has been tried there, it stays first. What she has already taken isn't posted again, so the sooner the hold, the fewer events she gets out of order.

4. **Release it.** Posts start again, unless another subscription at that address is on hold. An endpoint that was paused is still paused, until a probe succeeds.

        {"type":"release","account":"ann","id":"billing"}

5. **Check that it has caught up.** This prints nothing once it has. If step 2 then shows that some were rejected again, go round once more.

        out/courier history state --account ann --subscription billing --status pending

A hold also serves by itself, for maintenance, and a recover needs no hold.

## When an event is stuck
Ann's endpoint answers e1 with a 500 every time. Nothing behind it is posted until it has failed 100 times, which takes about eight hours.

1. **Find it.** `status` shows her endpoint as `retrying` or `paused`, with a backlog. Of the pending deliveries with that `url`, the stuck one has the latest `attempts`. Those behind it usually have none, so the `grep` leaves them out.

        out/courier status state
        out/courier history state --account ann --status pending | grep -v '"attempts":\[\]'

2. **Skip it,** by that line's `event` and `subscription`. Any pending delivery can be skipped, wherever it is in its backlog, and on hold too. The event's deliveries to other subscriptions are left alone.

        {"type":"skip","event":"e1","subscription":"billing"}

    | If the delivery | The answer is |
    |-|-|
    | is waiting | `done`. No other answer changes anything |
    | has a post in flight | refused, with `that delivery is being posted`. Ask again once the post has ended |
    | is already abandoned as `skipped` | `duplicate` |
    | has ended in any other way | refused, with `that delivery has ended` |
    | is unknown | refused, with `the history has no such delivery` |

3. **Check that the rest go out.** If e1 was first, and was waiting to be tried again after failing there, the next event is due at once, or after what remains of a Retry-After or of the gap from slowing down. **A paused endpoint stays paused, and keeps its wait,** so the next event is its next probe, within 5 minutes by default. `status` gives the time as `next_post_at`. No other skip changes a wait.

        out/courier status state
        out/courier history state --event e1

The history shows e1 as abandoned, with the reason `skipped`, the time of the skip and the attempts that it had. It can be resent. A recover takes it like any other abandoned delivery, so if it would still get stuck, skip it again.

## Limits and warnings
- **Posts aren't signed.** A customer can only tell that one is yours by a secret in its address.
- **A skip or a resend names no account.** If you pass one on for a customer, check first whose event it is.
- **A run of rejections doesn't pause an endpoint.** One that answers everything with a 400 loses its whole backlog in seconds, until you recover it.
- **A 2xx counts even if the endpoint hadn't read the whole post.** One that answers early and then reads a large body slowly can be cut off, with the event counted as delivered.
- **A journal that has lost its end,** as in a copy of the folder that was cut short, looks like one after a power cut. The worker goes on without the lost events, and may not say so.

### Endpoints that hang
There are 256 places for posts in flight (`--max-in-flight`), or fewer if the worker may not open enough files. An endpoint that hangs keeps its place until the timeout. So one account gets at most 192 places, and so do all the failing endpoints together.

An endpoint only counts as failing once a post to it has failed, so a healthy one can still wait for those first timeouts. That happens if its own account's share is full, or if two or more other accounts fill the places between them. When 1,000 accounts began to hang at once, another was held up for four timeouts, and then not again.

### Memory
A backlog has no limit, and all of the backlogs and the history are kept in memory too. A million deliveries with 200-byte payloads took 1.2 to 1.4 GB, and about 7 s to accept. A million request ids took 0.35 GB. Each post in flight has its own copy of its payload.

Now and then the worker writes everything out as a *snapshot*, which takes twice the memory of the payloads.

### Work that stops the worker
Nothing is answered or posted during these jobs, and a post that's still connecting can time out and count as a failure.

| Job | How long it took |
|-|-|
| Writing a snapshot | 4 s with 1 GB of payloads, and 12 s with 2 GB |
| A new address or an unsubscribe, which searches the old endpoint's whole backlog | 0.6 s to move a million deliveries |
| A recover, which searches the whole history | 0.5 s to put 100,000 into a backlog of a million. Finding nothing among a million took 0.01 to 0.12 s |
| A skip, which searches its backlog from the front | 6 ms at the end of a million, and 6 to 18 s for 1,000 there at once |
| Cutting the history back, which visits only what it drops | 0.6 s for a million that had ended at once |

So **send thousands of recovers or skips a few at a time.** Until the next snapshot, each start, `status` and `history` repeats the work of moving, recovering and skipping those deliveries. A short `--keep` costs nothing for what's pending.

### Folders from earlier releases
They open with nothing lost or held, but an earlier release can't be relied on to read a folder once this one has run in it. [src/old_folders](src/old_folders/README.md) lists the kinds that there are.

- A folder from before `--keep` was remembered has no record of it, so **give your usual one on the first run,** or its history is cut back to three days.
- Accounts that already share an address go on sharing its backlog and its pause, so one's failures can cost the other its events. Neither can hold its subscription or subscribe there again until the other has left. To part them, find them in `history`, and subscribe one with a query added, which takes its backlog along.
- The oldest releases left deliveries behind at a subscription's old address, and `status` and `history` show them there until the first `run`. That moves them to its present one, ahead of those of its deliveries that were queued later, unless that endpoint has already been tried with one. If the subscription is gone, they're abandoned as `unsubscribed`.

## What's proved
`stet prove` proves the following of the code that decides what each request and reply changes. The numbers are those of the rules in [NOTES.md](NOTES.md). What's said of a request doesn't apply to a repeat of it.

- **Order (1).** Each post carries the first delivery in its endpoint's backlog. Deliveries join at the end, and leave from the front once they've ended. The only exceptions are a recover, a skip, and moving or abandoning a subscription's deliveries, and those keep the order of the rest.
- **Pauses (2).** A 2xx ends a pause, and no other reply does. Any other reply from a paused endpoint sets a wait of at least `--probe-every`.
- **Counts (3).** Delivered, abandoned and pending always add up to the number matched. A posted delivery counts as delivered just if the reply is a 2xx.
- **Saving (4).** The worker saves its list of changes before it gives the answers or starts the posts that came with them. That the list is complete is only tested.
- **Matching (5).** A new event becomes pending for exactly those subscriptions of its own account that want it. Which kinds a pattern wants is only tested, and so is that no address comes to be shared.
- **Places (6).** No more places are taken than there are. One account's healthy endpoints get at most three quarters, rounded up, and so do all the failing ones together. Whose share a post counts against is only tested.
- **Leaving an address (7, 8).** A subscribe moves the deliveries that wait at the subscription's earlier address, an unsubscribe abandons them, and neither changes any other. Their order around a post in flight is only tested, so these two rules as a whole are too.
- **Holds (9).** A hold lasts until its release or an unsubscribe, even through a new address or a restart. That nothing expires on hold is only tested.
- **Recovering (10, 11).** A recover makes pending, in one change, exactly those of the subscription's abandoned deliveries that it still wants and that `since` allows. A backlog that was in its events' order still is, apart from a first delivery that has been tried. Knowing which event came first, and what has been tried, is only tested.
- **Skipping (12, 13).** A skip is done just if its delivery is pending and isn't being posted. That delivery is then in no backlog, and no other changes. When the next event is due is only tested.
- **History (15).** Cutting it back drops nothing that's pending, or that ended within `--keep`.
- **Repeats (16).** While a `request_id` is remembered, a request that has it changes nothing, and the same request gets its first answer.

Some rules are checked on every call. Before each post, the worker checks that the endpoint has no post in flight, isn't held and has had its wait. Before each recover, it checks that the deliveries are in order. If a check fails, it panics before it saves or sends anything more, and only tests show that it doesn't.

## What's only tested
Everything else is only tested, including these:
- Everything that was answered lasts through a kill, a power cut or a bad disk, and sending unanswered lines again is as if each was sent once.
- A request, a reply or a restart changes nothing that it shouldn't, beyond what's said above. For example, a restart doesn't bring back a skipped delivery.
- A backoff has the right length and lasts through a restart, a post starts once it's due, and events are given up and forgotten at the right times.
- Endpoints that hang don't hold up another account's, and nor does a large backlog with a short `--keep` (6, 14).
- Requests, options, replies and old folders are read correctly, and the posts and reports are written correctly.

`stet test --scripts` runs the tests. src/model.tests compares the worker's decisions with a simple model. src/scenes has a file for each subject, which runs the whole program on a simulated machine. The scripts in test/ try the built program with real endpoints, kills and backlogs of a million.

Hosts whose names are slow to look up, or that have several addresses, haven't been tried. Setting the date during a run has only been simulated.
