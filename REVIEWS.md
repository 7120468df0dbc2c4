# Reviews

## 2027-01-06, at c15f44d
I found one bug. It has nothing to do with `skip`.

### Bug: sending the unanswered lines again, as README.md says to, can drop events
Ann is subscribed as `b`, at an endpoint that answers every post with a 200 after 0.3 s. These seven lines are in the file `lines`, with her address for URL:

    {"type":"unsubscribe","account":"ann","id":"b"}
    {"type":"subscribe","account":"ann","id":"b","url":"URL","kinds":["*"]}
    {"type":"event","id":"e1","account":"ann","kind":"k","payload":1}
    … and the same for e2 to e5

The worker ends when it has saved them but answered none, so the next one is sent them all:

    courier run state <lines >/dev/full   # exits with 1
    courier run state <lines

**The right answer** is that ann gets e1 to e5, as she does if the first run is left out. README.md says "If the worker ends, send the next one every line that wasn't answered", and rules 4 and 5 say that no accepted event is lost, and that she gets every one that she subscribed to. She unsubscribed just once, before any of them.

**The program** answers `done` twice and `duplicate` five times, and exits with 0, saying `1 delivered, 4 abandoned, 0 pending`. It never posts e2 to e5, which are abandoned as `unsubscribed`. Nothing in the answers tells the sender that a recover is needed, and after `--keep` it's too late for one.

A kill does it too. With an ordinary pipe for the output, and a SIGKILL within 2 ms of sending the lines, events were abandoned in 5 of 60 runs.

### For the owner to decide
I saw each of these. README.md or NOTES.md names all but the last.
- **By default, a skip doesn't make the next event due at once.** e1 got 500s for 16 s, which paused its endpoint. The skip was `done`, and e2 was due 299 s later. The ticket only keeps a Retry-After and the gap from slowing down. This is the open question in NOTES.md.
- **A recover brings a stuck event back after its skip.** In that same run, it made e1 pending again. The ticket asks for that, but there's no way to recover everything except what was skipped.
- **Skips far back in a large backlog stop every account's posts.** 1,000 at the end of a million took 18 s here (README.md has 6 s), and `status` then took 13 s in place of 1.3 s. At the front, 5,000 took 0.03 s.
- **What was rejected is forgotten during a hold.** An endpoint that answered 400 lost 100 events in under a second. After a hold that outlasted `--keep`, a recover answered `"deliveries":0`.
- **A journal that's cut short opens without its end.** With half of it gone, `status` showed 9 of 20 events and no warning, and a skipped one was pending again. `run` logged only that it had removed 37 bytes, and exited with 0.
- **Names that a request doesn't have are ignored.** A recover with `sinse` for `since` takes everything, and a skip with `"account":"bob"` skips ann's delivery. So whatever passes on a customer's skip has to check whose event it is.

### What else I tried
All of this was on the program from `stet build`, and found nothing.
- About 100,000 random requests of every type but `drain`, with about 500 kills, against endpoints that failed at random, with 1, 2 or 8 places. It never panicked, the counts added up, and nothing that was skipped was posted before a resend or a recover.
- The time of the next post after a skip that followed a 500, a 500 with a Retry-After, a 429 and a closed connection.
- Payloads with repeated names, half a surrogate pair or 100,000 levels, 20 odd addresses, 14 odd times for `since`, and extreme options.
- 24 odd replies, such as a 1xx first, a body that never comes and a huge Retry-After, and a 413 in the middle of a 20 MB post.
- A folder that's in use, replaced while in use, reached through a link or has a bit flipped, and `history` piped into `run`.
- A backlog of a million, 50,000 accounts, and a snapshot of over 4 GiB with a restart from it.

I didn't try HTTPS, folders from earlier releases, or setting the date.
