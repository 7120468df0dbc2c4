#!/usr/bin/env python3
# Moves and abandons large backlogs in the built worker. Work that grew with the square of their
# size, or with the number of endpoints or of subscriptions at an address, would time out.
from helpers import courier, event, line, status, subscribe

EVENTS, ACCOUNTS, TIMEOUT = 200_000, 50_000, 60
HOST = "http://10.0.0.1"  # It's private, so nothing is ever delivered.


# Returns how many are abandoned, and how many are pending at each endpoint that has any.
def after(lines):
    assert '"refused"' not in courier("run", "state", input="".join(lines) + line("drain"), timeout=TIMEOUT)
    report = status(TIMEOUT)
    pending = {each["url"].split("/")[-1]: each["pending"] for each in report["endpoints"]}
    return report["abandoned"], {path: count for path, count in pending.items() if count}


accounts = [f"a{n}" for n in range(ACCOUNTS)]
after(
    [subscribe("s", f"{HOST}/old", ["k"])]
    + [event(f"e{n}") for n in range(EVENTS)]
    + [subscribe(id, f"{HOST}/old", ["other"]) for id in accounts]
    + [subscribe("s", f"{HOST}/{name}", ["k"], name) + event(name, account=name) for name in accounts]
)

moves = [subscribe("s", f"{HOST}/new", ["k"])] + [subscribe("s", f"{HOST}/new-{name}", ["k"], name) for name in accounts]
assert after(moves) == (0, {"new": EVENTS, **{f"new-{name}": 1 for name in accounts}})
assert after([line("unsubscribe", account=name, id="s") for name in ["ann"] + accounts]) == (EVENTS + ACCOUNTS, {})
