#!/usr/bin/env python3
# Runs the built worker where it may open only a few files, and so only a few connections.
import asyncio, json, os, resource, subprocess

PROGRAM = os.environ["PROGRAM"]
ENV = {**os.environ, "STET_TREAT_AS_PUBLIC": "127.0.0.1/32"}


# It always works, and is slow enough for the posts to overlap.
async def endpoint(reader, writer):
    await reader.readuntil(b'"payload":1}')
    await asyncio.sleep(0.2)
    writer.write(b"HTTP/1.1 204 No Content\r\nconnection: close\r\n\r\n")
    writer.close()


# Posts an event to each of this many accounts, and checks that each got it at the first attempt.
async def check(address, open_files, places, accounts):
    folder = f"state-{open_files}-{places}"
    names = [f"a{n}" for n in range(accounts)]
    lines = [dict(type="subscribe", account=a, id="s", url=f"{address}/{a}", kinds=["*"]) for a in names]
    lines += [dict(type="event", id=a, account=a, kind="k", payload=1) for a in names]
    await asyncio.to_thread(
        subprocess.run,
        ["sh", "-c", f'ulimit -n {open_files} && exec "$0" run {folder} --max-in-flight={places}', PROGRAM],
        input="".join(json.dumps(line) + "\n" for line in lines).encode(),
        stdout=subprocess.DEVNULL,
        env=ENV,
        check=True,
        timeout=60,
    )

    history = subprocess.run([PROGRAM, "history", folder], capture_output=True, check=True).stdout
    replies = [[a.get("status") for a in json.loads(line)["attempts"]] for line in history.splitlines()]
    assert replies == [[204]] * accounts, (
        f"with {open_files} files and {places} places, {accounts - replies.count([204])} posts failed"
    )


async def main():
    _, most_files = resource.getrlimit(resource.RLIMIT_NOFILE)
    resource.setrlimit(resource.RLIMIT_NOFILE, (min(most_files, 4096), most_files))
    server = await asyncio.start_server(endpoint, "127.0.0.1", 0, backlog=1024)
    address = f"http://127.0.0.1:{server.sockets[0].getsockname()[1]}"
    await check(address, open_files=256, places=256, accounts=300)


asyncio.run(main())
