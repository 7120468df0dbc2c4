#!/usr/bin/env python3
# Moves and abandons large backlogs in the built worker. Work that grew with the square of their
# size, or with the number of endpoints or of subscriptions at an address, would time out.
import json, os, subprocess

EVENTS, ACCOUNTS = 200_000, 50_000
PROGRAM = os.environ["PROGRAM"]


# The addresses are private, so nothing is ever delivered.
def subscribe(account, path, id="s", kind="k"):
    return dict(type="subscribe", account=account, id=id, url=f"http://10.0.0.1/{path}", kinds=[kind])


def unsubscribe(account):
    return dict(type="unsubscribe", account=account, id="s")


def event(account, id):
    return dict(type="event", account=account, id=id, kind="k", payload=1)


def courier(command, lines=()):
    text = "".join(json.dumps(line) + "\n" for line in lines)
    args = [PROGRAM, command, "state"]
    return subprocess.run(args, input=text, text=True, capture_output=True, check=True, timeout=60).stdout


# Returns how many are abandoned, and how many are pending at each endpoint that has any.
def after(lines):
    assert '"refused"' not in courier("run", lines + [dict(type="drain")])
    status = json.loads(courier("status"))
    pending = {each["url"].split("/")[-1]: each["pending"] for each in status["endpoints"]}
    return status["abandoned"], {path: count for path, count in pending.items() if count}


accounts = [f"a{n}" for n in range(ACCOUNTS)]
after(
    [subscribe("ann", "old")]
    + [event("ann", f"e{n}") for n in range(EVENTS)]
    + [subscribe("ann", "old", id=id, kind="other") for id in accounts]
    + [line for account in accounts for line in (subscribe(account, account), event(account, account))]
)

moves = [subscribe("ann", "new")] + [subscribe(account, f"new-{account}") for account in accounts]
assert after(moves) == (0, {"new": EVENTS, **{f"new-{account}": 1 for account in accounts}})
assert after([unsubscribe(account) for account in ["ann"] + accounts]) == (EVENTS + ACCOUNTS, {})
