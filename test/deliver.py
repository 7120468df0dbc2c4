#!/usr/bin/env python3
# Runs the built worker against real endpoints on the loopback address. It's killed once and
# drained once on the way, and one event is very large.
import collections, http.server, itertools, json, os, signal, subprocess, threading, time

ENDPOINTS, EVENTS, LARGE_PAYLOAD = 10, 200, "x" * 20_000_000
PROGRAM = os.environ["PROGRAM"]
ENV = {**os.environ, "STET_TREAT_AS_PUBLIC": "127.0.0.1/32"}
RUN = [PROGRAM, "run", "state", "--timeout=5s", "--first-delay=5ms", "--probe-every=50ms"]

received = collections.defaultdict(list)


class Endpoint(http.server.BaseHTTPRequestHandler):
    def do_POST(self):
        size = int(self.headers["content-length"])
        body = self.rfile.read(size)
        if len(body) < size:
            return  # The worker was killed as it wrote.

        event = json.loads(body)
        posts = received[self.path]
        posts.append((event["id"], len(event["payload"])))

        # Each endpoint has an outage that's long enough to pause it, and later asks to slow down.
        self.send_response(500 if 20 <= len(posts) < 28 else 429 if len(posts) == 90 else 204)
        self.end_headers()

    def log_message(self, *_):
        pass


class Server(http.server.ThreadingHTTPServer):
    request_queue_size = 128


def report(command):
    return subprocess.run([PROGRAM, command, "state"], capture_output=True, check=True).stdout


def run_until(delivered, lines, stop):
    worker = subprocess.Popen(RUN, env=ENV, stdin=subprocess.PIPE, stdout=subprocess.PIPE)
    try:
        for line in lines:
            worker.stdin.write(json.dumps(line).encode() + b"\n")
            worker.stdin.flush()
            assert json.loads(worker.stdout.readline())["result"] in ("done", "accepted")

        deadline = time.monotonic() + 60
        while sum(map(len, list(received.values()))) < delivered:
            assert time.monotonic() < deadline, "the worker has stalled"
            time.sleep(0.005)

        worker.send_signal(stop)
        return worker.wait(timeout=60)
    finally:
        worker.kill()


server = Server(("127.0.0.1", 0), Endpoint)
threading.Thread(target=server.serve_forever, daemon=True).start()
address = f"http://127.0.0.1:{server.server_port}"

subscriptions = [
    {"type": "subscribe", "account": "ann", "id": f"s{n}", "url": f"{address}/{n}", "kinds": ["a.*"]}
    for n in range(ENDPOINTS)
]
subscriptions[0]["kinds"].append("large")
event = {"type": "event", "account": "ann", "kind": "a.b", "payload": "x"}
events = [{**event, "id": f"e{n}"} for n in range(EVENTS)]
large = {**event, "id": "large", "kind": "large", "payload": LARGE_PAYLOAD}

assert run_until(300, subscriptions + events[:100], signal.SIGKILL) == -signal.SIGKILL
assert run_until(1200, events[100:] + [large], signal.SIGTERM) == 0
subprocess.run(RUN, env=ENV, stdin=subprocess.DEVNULL, check=True, timeout=120)

for n in range(ENDPOINTS):
    expected = [(f"e{i}", 1) for i in range(EVENTS)] + [("large", len(LARGE_PAYLOAD))] * (n == 0)
    assert [post for post, _ in itertools.groupby(received[f"/{n}"])] == expected, f"endpoint {n}"

total = ENDPOINTS * EVENTS + 1
status = json.loads(report("status"))
assert [status[name] for name in ("matched", "delivered", "abandoned", "pending")] == [total, total, 0, 0]
assert len(report("history").splitlines()) == total
