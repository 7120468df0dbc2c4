#!/usr/bin/env python3
# Runs the built worker against real endpoints on the loopback address. It's killed once and
# drained once on the way, and one event is very large.
import collections, http.server, itertools, json, signal, threading, time
from helpers import courier, event, running, status, subscribe

ENDPOINTS, EVENTS, LARGE_PAYLOAD = 10, 200, "x" * 20_000_000
OPTIONS = ["--timeout=5s", "--first-delay=5ms", "--probe-every=50ms"]

received = collections.defaultdict(list)


class Endpoint(http.server.BaseHTTPRequestHandler):
    def do_POST(self):
        size = int(self.headers["content-length"])
        body = self.rfile.read(size)
        if len(body) < size:
            return  # The worker was killed as it wrote.

        post = json.loads(body)
        posts = received[self.path]
        posts.append((post["id"], len(post["payload"])))

        # Each endpoint has an outage that's long enough to pause it, and later asks to slow down.
        self.send_response(500 if 20 <= len(posts) < 28 else 429 if len(posts) == 90 else 204)
        self.end_headers()

    def log_message(self, *_):
        pass


class Server(http.server.ThreadingHTTPServer):
    request_queue_size = 128


def run_until(delivered, lines, stop):
    with running(*OPTIONS) as worker:
        for line in lines:
            assert worker.ask(line)["result"] in ("done", "accepted")

        deadline = time.monotonic() + 60
        while sum(map(len, list(received.values()))) < delivered:
            assert time.monotonic() < deadline, "the worker has stalled"
            time.sleep(0.005)

        worker.send_signal(stop)
        return worker.wait(timeout=60)


server = Server(("127.0.0.1", 0), Endpoint)
threading.Thread(target=server.serve_forever, daemon=True).start()
address = f"http://127.0.0.1:{server.server_port}"

subscriptions = [subscribe(f"s{n}", f"{address}/{n}", ["a.*"] + ["large"] * (n == 0)) for n in range(ENDPOINTS)]
events = [event(f"e{n}", "a.b", payload="x") for n in range(EVENTS)]
large = event("large", "large", payload=LARGE_PAYLOAD)

assert run_until(300, subscriptions + events[:100], signal.SIGKILL) == -signal.SIGKILL
assert run_until(1200, events[100:] + [large], signal.SIGTERM) == 0
courier("run", "state", *OPTIONS)

for n in range(ENDPOINTS):
    expected = [(f"e{i}", 1) for i in range(EVENTS)] + [("large", len(LARGE_PAYLOAD))] * (n == 0)
    assert [post for post, _ in itertools.groupby(received[f"/{n}"])] == expected, f"endpoint {n}"

total = ENDPOINTS * EVENTS + 1
report = status()
assert [report[name] for name in ("matched", "delivered", "abandoned", "pending")] == [total, total, 0, 0]
assert len(courier("history", "state").splitlines()) == total
