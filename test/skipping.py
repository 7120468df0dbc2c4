#!/usr/bin/env python3
# Skips deliveries all through a backlog of a million in the built worker, which is then killed.
import json, time
from helpers import courier, event, line, running, status, subscribe

EVENTS = 1_000_000

setup = subscribe("all", "http://10.0.0.1/hook") + line("hold", account="ann", id="all")
events = "".join(event(f"e{n}") for n in range(EVENTS))
assert '"refused"' not in courier("run", "state", input=setup + events)


def skip(worker, id):
    return worker.ask(line("skip", event=id, subscription="all"))["result"]


skipped = [f"e{n}" for n in range(0, EVENTS, (EVENTS - 1) // 99)]  # from the first to the last
with running() as worker:
    assert skip(worker, "unknown") == "refused"
    began = time.monotonic()
    assert all(skip(worker, id) == "done" for id in skipped)
    seconds = (time.monotonic() - began) / len(skipped)

print(f"a skip took {seconds:.3f} s")
assert seconds < 0.25

assert status()["pending"] == EVENTS - len(skipped)
abandoned = map(json.loads, courier("history", "state", "--status", "abandoned").splitlines())
assert [(each["event"], each["reason"]) for each in abandoned] == [(id, "skipped") for id in skipped]
