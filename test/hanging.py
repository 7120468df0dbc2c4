#!/usr/bin/env python3
# One account has 1,000 endpoints that hang. The built worker has to keep posting to another
# account's endpoint at once, through their first tries and their retries.
import asyncio, json, time
from helpers import ENV, PROGRAM, event, line, subscribe

HANGING, TIMEOUT, PLACES = 1000, 3, 256
RUN = [PROGRAM, "run", "state", f"--timeout={TIMEOUT}s", "--first-delay=100ms"]


async def main():
    hung, delivered = [], asyncio.Queue()

    async def endpoint(reader, writer):
        path = (await reader.readline()).split()[1]
        await reader.readuntil(b'"payload":1}')
        if path == b"/healthy":
            writer.write(b"HTTP/1.1 204 No Content\r\nconnection: close\r\n\r\n")
            delivered.put_nowait(None)
        else:
            hung.append(path)
            try:
                await reader.read()
            except ConnectionError:
                pass
        writer.close()

    async def send(request):
        worker.stdin.write(request.encode())
        assert json.loads(await worker.stdout.readline())["result"] in ("done", "accepted")

    server = await asyncio.start_server(endpoint, "127.0.0.1", 0, backlog=PLACES)
    address = f"http://127.0.0.1:{server.sockets[0].getsockname()[1]}"
    pipe = asyncio.subprocess.PIPE
    worker = await asyncio.create_subprocess_exec(*RUN, env=ENV, stdin=pipe, stdout=pipe)
    try:
        await send(subscribe("s", f"{address}/healthy", account="bob"))
        for n in range(HANGING):
            await send(subscribe(f"s{n}", f"{address}/{n}"))
        await send(event("hangs"))

        waits = []
        while len(set(hung)) < HANGING:
            await asyncio.sleep(0.1)
            began = time.monotonic()
            await send(event(f"e{len(waits)}", account="bob"))
            await delivered.get()
            waits.append(time.monotonic() - began)

        # Waiting for a place would take most of a timeout.
        print(f"the longest of {len(waits)} waits was {max(waits):.3f} s")
        assert max(waits) < TIMEOUT * 0.7
        assert len(hung) > HANGING, "none was retried"

        await send(line("drain"))
        assert await worker.wait() == 0
    finally:
        if worker.returncode is None:
            worker.kill()


asyncio.run(asyncio.wait_for(main(), 120))
