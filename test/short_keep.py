#!/usr/bin/env python3
# Ann has a large backlog. In the built worker, a short --keep mustn't slow bob's posts, or whatever
# reads the folder afterwards, and his history still has to be cut back.
import http.server, resource, shutil, threading, time
from helpers import courier, event, line, running, subscribe

BOBS_EVENTS = 200
posts = threading.Semaphore(0)


class Endpoint(http.server.BaseHTTPRequestHandler):
    def do_POST(self):
        self.rfile.read(int(self.headers["content-length"]))
        self.send_response(204)
        self.end_headers()
        posts.release()

    def log_message(self, *_):
        pass


def events(account, count):
    one = event(f"{account}%d", account=account, payload="x" * 200)
    return "".join(one % n for n in range(count))


# Returns the processor time that's been used by commands that have ended. Other scripts run beside
# this one, so the clock would be a poor measure.
def used():
    return resource.getrusage(resource.RUSAGE_CHILDREN).ru_utime


# Returns what it takes to start a worker and post bob's events, and then to read its history.
def costs(keep, is_short):
    shutil.rmtree("state", ignore_errors=True)
    shutil.copytree("backlog", "state")
    began = used()
    with running("--keep", keep) as worker:
        worker.stdin.write(subscribe("s", f"http://127.0.0.1:{server.server_port}/", account="bob"))
        worker.stdin.write(events("bob", BOBS_EVENTS))
        worker.stdin.flush()
        deadline = time.monotonic() + 60
        for _ in range(BOBS_EVENTS):
            assert posts.acquire(timeout=max(deadline - time.monotonic(), 0)), f"bob is held up at --keep {keep}"

        time.sleep(3 if is_short else 0)
        worker.communicate(line("drain"), timeout=60)
        assert worker.returncode == 0

    ran = used()
    assert courier("history", "state", "--account", "bob").count("\n") == (0 if is_short else BOBS_EVENTS)
    return ran - began, used() - ran


def compare(name, backlog, short_keeps):
    shutil.rmtree("backlog", ignore_errors=True)
    assert '"refused"' not in courier("run", "backlog", input=backlog + line("drain"))
    usual = costs("72h", is_short=False)
    for keep in short_keeps:
        for job, taken, by_default in zip(["the run", "the history"], costs(keep, is_short=True), usual):
            print(f"{name}, --keep {keep}: {job} took {taken:.2f} s, against {by_default:.2f} s")
            assert taken < by_default * 2 + 0.5


server = http.server.ThreadingHTTPServer(("127.0.0.1", 0), Endpoint)
threading.Thread(target=server.serve_forever, daemon=True).start()

down = subscribe("s", "http://10.0.0.1/down")
compare("a million at an endpoint that's down", down + events("ann", 1_000_000), ["1s"])

# Each of these is large in another way. At 1us, every round of the worker cuts the history.
for endpoints, subscriptions, count in [(1, 1, 100_000), (1, 1000, 100), (100_000, 100_000, 1)]:
    backlog = "".join(
        subscribe(f"s{n}", f"http://10.0.0.1/{n % endpoints}") + line("hold", account="ann", id=f"s{n}")
        for n in range(subscriptions)
    )
    name = f"{count} events on hold for {subscriptions} subscriptions at {endpoints} endpoints"
    compare(name, backlog + events("ann", count), ["1us", "10ms"])
