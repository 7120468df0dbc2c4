# Reviews

## 2027-01-06, at c15f44d
I found one bug. It has nothing to do with `skip`.

### Bug: sending the unanswered lines again, as README.md says to, can drop events
Ann is subscribed as `b`, at an endpoint that answers every post with a 200 after 0.3 s. These seven lines are in the file `lines`, with her address for URL:

    {"type":"unsubscribe","account":"ann","id":"b"}
    {"type":"subscribe","account":"ann","id":"b","url":"URL","kinds":["*"]}
    {"type":"event","id":"e1","account":"ann","kind":"k","payload":1}
    … and the same for e2 to e5

The worker ends when it has saved them but answered none, so the next one is sent them all:

    courier run state <lines >/dev/full   # exits with 1
    courier run state <lines

**The right answer** is that ann gets e1 to e5, as she does if the first run is left out. README.md says "If the worker ends, send the next one every line that wasn't answered", and rules 4 and 5 say that no accepted event is lost, and that she gets every one that she subscribed to. She unsubscribed just once, before any of them.

**The program** answers `done` twice and `duplicate` five times, and exits with 0, saying `1 delivered, 4 abandoned, 0 pending`. It never posts e2 to e5, which are abandoned as `unsubscribed`. Nothing in the answers tells the sender that a recover is needed, and after `--keep` it's too late for one.

A kill does it too. With an ordinary pipe for the output, and a SIGKILL within 2 ms of sending the lines, events were abandoned in 5 of 60 runs.

### For the owner to decide
I saw each of these. README.md or NOTES.md names all but the last.
- **By default, a skip doesn't make the next event due at once.** e1 got 500s for 16 s, which paused its endpoint. The skip was `done`, and e2 was due 299 s later. The ticket only keeps a Retry-After and the gap from slowing down. This is the open question in NOTES.md.
- **A recover brings a stuck event back after its skip.** In that same run, it made e1 pending again. The ticket asks for that, but there's no way to recover everything except what was skipped.
- **Skips far back in a large backlog stop every account's posts.** 1,000 at the end of a million took 18 s here (README.md has 6 s), and `status` then took 13 s in place of 1.3 s. At the front, 5,000 took 0.03 s.
- **What was rejected is forgotten during a hold.** An endpoint that answered 400 lost 100 events in under a second. After a hold that outlasted `--keep`, a recover answered `"deliveries":0`.
- **A journal that's cut short opens without its end.** With half of it gone, `status` showed 9 of 20 events and no warning, and a skipped one was pending again. `run` logged only that it had removed 37 bytes, and exited with 0.
- **Names that a request doesn't have are ignored.** A recover with `sinse` for `since` takes everything, and a skip with `"account":"bob"` skips ann's delivery. So whatever passes on a customer's skip has to check whose event it is.

### What else I tried
All of this was on the program from `stet build`, and found nothing.
- About 100,000 random requests of every type but `drain`, with about 500 kills, against endpoints that failed at random, with 1, 2 or 8 places. It never panicked, the counts added up, and nothing that was skipped was posted before a resend or a recover.
- The time of the next post after a skip that followed a 500, a 500 with a Retry-After, a 429 and a closed connection.
- Payloads with repeated names, half a surrogate pair or 100,000 levels, 20 odd addresses, 14 odd times for `since`, and extreme options.
- 24 odd replies, such as a 1xx first, a body that never comes and a huge Retry-After, and a 413 in the middle of a 20 MB post.
- A folder that's in use, replaced while in use, reached through a link or has a bit flipped, and `history` piped into `run`.
- A backlog of a million, 50,000 accounts, and a snapshot of over 4 GiB with a restart from it.

I didn't try HTTPS, folders from earlier releases, or setting the date.

## 2027-01-07, at 202fd9d
I looked where the review above didn't, and found one more bug. It doesn't show with the default `--keep`. The bug above is still there, with the same result.

### Bug: with a short `--keep`, one large backlog slows every account's posts, and makes a restart take longer and longer
Ann has a million pending deliveries, as in README.md's examples, at an endpoint that's down. Bob's endpoint answers every post with a 200 at once. Make the folder with these lines, where each payload is a string of 200 bytes:

    {"type":"subscribe","account":"ann","id":"b","url":"http://127.0.0.1:9/down","kinds":["*"]}
    {"type":"event","id":"e0","account":"ann","kind":"k","payload":"xxx…"}
    … and the same for e1 to e999999
    {"type":"drain"}

**Posts.** Start `courier run state --keep 5s`, subscribe bob, and send him 200 events. They took this long to arrive:

| Ann's backlog | `--keep 72h` | `--keep 1m` | `--keep 5s` | `--keep 1s` |
|-|-|-|-|-|
| 1,000,000 | 0.6 s | 0.5 s | **69 s** | **126 s** |
| 300,000 | 0.7 s | | | **38 s** |
| 100,000 | 0.3 s | | | 0.5 s |

**Restarts.** With ann's million on hold, start `courier run state --keep 1m`, and leave it idle, with its input open. `status` took 5 s at first, and **74 s** after 20 minutes. After a drain, the next `run` took **82 s** to give its first answer. Two more starts, with the default `--keep`, took 77 s and 72 s, so restarting doesn't clear it. I didn't run it for longer, but at that rate each day of running adds over an hour.

**The right answer** is that bob's events take about a second, and that a start or a `status` takes about 5 s, as it did 20 minutes earlier with the very same deliveries. Rule 6 says that a failing endpoint doesn't hold up the others, and this isn't one of its limits. `--keep` may be anything above 0s, and a short one is the only way to keep little history. None of ann's deliveries had ended, so there was nothing of hers to forget. README.md lists what makes a large backlog slow, and this isn't among it.

### For the owner to decide
I saw both of these.
- **One run without the usual `--keep` forgets the history at once.** A folder kept with `--keep 720h` had two deliveries that were rejected four days earlier, and `history` listed them. I started `run` without the option, and sent a recover 0.3 s later. It answered `"deliveries":0`, and both were gone for good, with no warning. When the line was already waiting at the start, it recovered both.
- **A 2xx counts as delivered even if the post was cut off.** An endpoint answered 200 on reading the headers, and then read a 20 MB body at about 1 MB/s. It had 7.8 MB of it when the connection was reset, and the history says `delivered`, with a plain 200. Bodies that it could read within the timeout arrived whole.

### What else I tried
All of this was on the program from `stet build`, and found nothing.
- **HTTPS.** Five kinds of key, TLS 1.2, a self-signed certificate and one for another host, 20 MB posts, and a proxy in the environment. The TLS helper killed, signalled, missing, or removed during a run.
- **Hostile endpoints beside a healthy HTTPS one.** 400 that stall the handshake, never read 8 MB, send 1xx without end, or drip their headers. The healthy one never waited a second. Nor did stalled handshakes hold up another account at the same host.
- **Folders from four earlier releases.** 224 random ones, killed or drained while busy, of which 90 had deliveries left behind. `status` and `history` agreed with the old build's, and all that was pending went out as NOTES.md says.
- **Drains.** 815 by request, SIGTERM and Ctrl-C, in the middle of a stream of 22,910 events to failing HTTPS endpoints. What was saved was just what was answered, each event got one 200, in order, and no posts overlapped.
- **The date,** ten days back and forward between runs, with a pause, a hold, a recover and a skip. For this and the four-day-old folder above, one of the runs was a copy of the program with its clock shifted.
- `status` beside a worker that's taking events at full speed, closed standard streams, a limit on the journal's size, a worker that's suspended past the timeout, and a million deliveries expiring at once.
- 18 odd paths as they arrive at the endpoint, 7 spellings of a private address, bad UTF-8 and repeated names in a line, and each `since` in the history given back to a recover.

I didn't try hosts that are slow to look up or have several addresses, which needs a name server, or setting the date during a run.
