#!/usr/bin/env python3
# Skips deliveries all through a backlog of a million in the built worker, which is then killed.
import json, os, subprocess, time

EVENTS = 1_000_000
PROGRAM = os.environ["PROGRAM"]


def line(**members):
    return json.dumps(members) + "\n"


def courier(command, *options, input=""):
    args = [PROGRAM, command, "state", *options]
    return subprocess.run(args, input=input, text=True, capture_output=True, check=True, timeout=120).stdout


setup = line(type="subscribe", account="ann", id="all", url="http://10.0.0.1/hook", kinds=["*"])
setup += line(type="hold", account="ann", id="all")
events = (line(type="event", id=f"e{n}", account="ann", kind="k", payload=1) for n in range(EVENTS))
assert '"refused"' not in courier("run", input=setup + "".join(events))

worker = subprocess.Popen([PROGRAM, "run", "state"], stdin=subprocess.PIPE, stdout=subprocess.PIPE, text=True)


def skip(event):
    worker.stdin.write(line(type="skip", event=event, subscription="all"))
    worker.stdin.flush()
    return json.loads(worker.stdout.readline())["result"]


skipped = [f"e{n}" for n in range(0, EVENTS, (EVENTS - 1) // 99)]  # from the first to the last
try:
    assert skip("unknown") == "refused"
    began = time.monotonic()
    assert all(skip(event) == "done" for event in skipped)
    seconds = (time.monotonic() - began) / len(skipped)
finally:
    worker.kill()
    worker.wait()

print(f"a skip took {seconds:.3f} s")
assert seconds < 0.25

assert json.loads(courier("status"))["pending"] == EVENTS - len(skipped)
abandoned = map(json.loads, courier("history", "--status", "abandoned").splitlines())
assert [(each["event"], each["reason"]) for each in abandoned] == [(event, "skipped") for event in skipped]
