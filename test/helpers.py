# What the scripts in this folder share. It has no #! line, so it isn't run as one of them.
import contextlib, json, os, subprocess

PROGRAM = os.environ["PROGRAM"]

# This lets the worker post to a script's own endpoints. Any other private address, such as
# 10.0.0.1, still fails at once.
ENV = {**os.environ, "STET_TREAT_AS_PUBLIC": "127.0.0.1/32"}


def line(type, **members):
    return json.dumps(dict(type=type, **members)) + "\n"


def subscribe(id, url, kinds=("*",), account="ann"):
    return line("subscribe", account=account, id=id, url=url, kinds=kinds)


def event(id, kind="k", account="ann", payload=1):
    return line("event", id=id, account=account, kind=kind, payload=payload)


# Runs a command to its end, and returns what it printed. It has to succeed.
def courier(*args, input="", timeout=120):
    options = dict(env=ENV, input=input, text=True, capture_output=True, check=True, timeout=timeout)
    return subprocess.run([PROGRAM, *args], **options).stdout


def status(timeout=120):
    return json.loads(courier("status", "state", timeout=timeout))


class Worker(subprocess.Popen):
    # Sends one line, and waits for its answer.
    def ask(self, request):
        self.stdin.write(request)
        self.stdin.flush()
        return json.loads(self.stdout.readline())


# Starts a worker in the folder "state", and kills it at the end of the block if it's still running.
@contextlib.contextmanager
def running(*options):
    pipe = subprocess.PIPE
    worker = Worker([PROGRAM, "run", "state", *options], env=ENV, text=True, stdin=pipe, stdout=pipe)
    try:
        yield worker
    finally:
        worker.kill()
        worker.wait()
