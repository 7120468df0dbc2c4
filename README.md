# courier

A worker that posts events to customers' endpoints in order. It backs away from failing ones, and probes them gently before it releases their backlog.

Build it with `stet release -o out/courier`, and ship the whole folder.

    out/courier run state <<'END'
    {"type":"subscribe","account":"ann","id":"billing","url":"https://ann.example/hook","kinds":["invoice.*"]}
    {"type":"event","id":"e1","account":"ann","kind":"invoice.paid","payload":{"cents":1200}}
    {"type":"drain"}
    END
    out/courier status state                  # the counts, and how each endpoint is doing
    out/courier history state --account ann   # each delivery and its attempts

`run` keeps everything in the folder, here state/, and carries on from what's there. The other two commands can be used while it runs. `out/courier run --help` lists the waits and limits.

## Requests
`run` reads one request from each line of standard input. Besides those above, there are:

    {"type":"resend","event":"e1","subscription":"billing"}
    {"type":"unsubscribe","account":"ann","id":"billing"}

It prints one line for each, in order, once the request is on disk. That line's `result` is `accepted`, `done`, `duplicate` or `refused`. If the worker ends, send the next one every line that wasn't answered.

A drain, SIGTERM or Ctrl-C lets the posts in flight finish, and exits with the rest saved. If the input ends without a drain, the worker goes on until nothing is pending.

## Posts and replies
An endpoint gets a POST of `{"id":…,"subscription":…,"account":…,"kind":…,"payload":…}`. It may get one again after a timeout or a crash, and can tell by the first two fields. Only public addresses are called. To try a local one, set `STET_TREAT_AS_PUBLIC=127.0.0.1/32`.

| Reply | What the worker does, by default |
|-|-|
| 2xx | Counts the event as delivered |
| 429, or 503 with Retry-After | Slows down, and retries |
| 400, 413, 422 | Gives up the event |
| 410 | Gives up the event, and pauses the endpoint |
| Anything else, or none in 10 s | Retries after 1, 2, 4 and 8 s, and then pauses the endpoint. Gives up the event at its 100th failure |

A paused endpoint is probed with its oldest event every 5 minutes. After a 2xx, its backlog is released slowly at first. If it takes nothing for three days, its events are given up as they reach that age.

There are 256 places for posts in flight (`--max-in-flight`), and an endpoint that hangs keeps one until the timeout. One account gets at most 192 of them, and so do all the failing endpoints together. The rest are kept for other accounts. An endpoint only counts as failing once a post to it has failed, so healthy ones can still wait for the first timeouts:
- behind their own account's endpoints, if that account's share is full.
- behind other accounts', if enough of those start to hang within one timeout to fill the places. One account can't do that, even beside any number of failing endpoints, but two can. When 1,000 accounts did so at once, another was held up for four timeouts, and then not again.

The backlog and the history are held in memory too. A million deliveries with 200-byte payloads took 1.1 GB, and 5 s to accept. Now and then the worker stops to write all of that out, which takes twice the memory of the payloads.

## What's proved
- An endpoint has at most one post in flight. That's always the first in its backlog, and doesn't start before the endpoint's wait is over. Recording a reply doesn't move the backlog on while that delivery is pending.
- A reply only counts as delivered if it's a 2xx, and only a 2xx releases a paused endpoint. Any other reply from a paused one sets a wait of at least the probe interval, and no wait is shorter than its Retry-After.
- Accepting an event makes a pending delivery for each subscription that was matched. Delivered, abandoned and pending always add up to the number matched, and pending to the sizes of the backlogs. Forgetting old history changes no count.
- Matching only picks addresses that the event's own account gave, and picks each of its subscriptions that wants the event. Which kinds a pattern wants is only tested.
- Each round saves to the journal before it releases its answers and posts.

## What's only tested
- That these parts are joined up rightly, so that each endpoint sees its events in order, one probe at a time, and each is counted under the right heading. Generated runs compare that with a model.
- That no answered event is lost or reordered by a kill, a power cut, a full disk or a failing endpoint, in simulation. test/deliver.py kills and drains the built program.
- The lengths of the waits, expiry, resends, draining, taking turns between endpoints, and the JSON.

It's checked at run time that only a pending delivery can end, and that only one that has ended can be resent.
