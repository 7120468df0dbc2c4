#!/usr/bin/env python3
# Recovers 100,000 deliveries into a backlog of a million in the built worker, which is then killed.
import time
from helpers import courier, event, line, running, status, subscribe

EVENTS, URL = 1_100_000, "http://10.0.0.1/hook"

# Every eleventh event is lost to an unsubscribe, so the recovered ones are spread all through.
setup = subscribe("kept", URL, ["kept"]) + subscribe("lost", URL, ["lost"]) + line("hold", account="ann", id="kept")
events = "".join(event(f"e{n}", "kept" if n % 11 else "lost") for n in range(EVENTS))
assert '"refused"' not in courier("run", "state", input=setup + events + line("unsubscribe", account="ann", id="lost"))

with running() as worker:
    assert worker.ask(subscribe("lost", URL, ["lost"])) == dict(result="done")
    began = time.monotonic()
    assert worker.ask(line("recover", account="ann", id="lost")) == dict(result="accepted", deliveries=100_000)
    seconds = time.monotonic() - began

print(f"the recover took {seconds:.2f} s")
assert seconds < 5

report = status()
assert report["abandoned"] == 0
assert report["endpoints"] == [dict(url=URL, state="held", pending=EVENTS)]
assert courier("history", "state", "--status", "pending", "--subscription", "lost").count("\n") == 100_000
