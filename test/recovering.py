#!/usr/bin/env python3
# Recovers 100,000 deliveries into a backlog of a million in the built worker, which is then killed.
import json, os, subprocess, time

EVENTS = 1_100_000
PROGRAM = os.environ["PROGRAM"]


def ask(type, id, **more):
    return json.dumps(dict(type=type, account="ann", id=id, **more)) + "\n"


def subscribe(id):
    return ask("subscribe", id, url="http://10.0.0.1/hook", kinds=[id])


def courier(command, *options, input=""):
    args = [PROGRAM, command, "state", *options]
    return subprocess.run(args, input=input, text=True, capture_output=True, check=True, timeout=120).stdout


# Every eleventh event is lost to an unsubscribe, so the recovered ones are spread all through.
events = (ask("event", f"e{n}", kind="kept" if n % 11 else "lost", payload=1) for n in range(EVENTS))
setup = subscribe("kept") + subscribe("lost") + ask("hold", "kept")
assert '"refused"' not in courier("run", input=setup + "".join(events) + ask("unsubscribe", "lost"))

worker = subprocess.Popen([PROGRAM, "run", "state"], stdin=subprocess.PIPE, stdout=subprocess.PIPE, text=True)


def answer(line):
    worker.stdin.write(line)
    worker.stdin.flush()
    return json.loads(worker.stdout.readline())


try:
    assert answer(subscribe("lost")) == dict(result="done")
    began = time.monotonic()
    assert answer(ask("recover", "lost")) == dict(result="accepted", deliveries=100_000)
    seconds = time.monotonic() - began
finally:
    worker.kill()
    worker.wait()

print(f"the recover took {seconds:.2f} s")
assert seconds < 5

status = json.loads(courier("status"))
assert status["abandoned"] == 0
assert status["endpoints"] == [dict(url="http://10.0.0.1/hook", state="held", pending=EVENTS)]
assert courier("history", "--status", "pending", "--subscription", "lost").count("\n") == 100_000
