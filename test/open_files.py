#!/usr/bin/env python3
# Runs the built worker where it may open only a few files, and so only a few connections.
import asyncio, json, os, resource, ssl, subprocess, tempfile
from helpers import ENV, PROGRAM, courier, event, subscribe


# It always works, and is slow enough for the posts to overlap.
async def endpoint(reader, writer):
    await reader.readuntil(b'"payload":1}')
    await asyncio.sleep(0.2)
    writer.write(b"HTTP/1.1 204 No Content\r\nconnection: close\r\n\r\n")
    writer.close()


# Posts an event to each of this many accounts, and checks that each got it at the first attempt.
async def check(address, open_files, places, accounts):
    folder = tempfile.mkdtemp(dir=".")
    names = [f"a{n}" for n in range(accounts)]
    lines = [subscribe("s", f"{address}/{name}", account=name) for name in names]
    lines += [event(name, account=name) for name in names]
    await asyncio.to_thread(
        subprocess.run,
        ["sh", "-c", f'ulimit -n {open_files} && exec "$0" run {folder} --max-in-flight={places}', PROGRAM],
        input="".join(lines).encode(),
        stdout=subprocess.DEVNULL,
        env={**ENV, "SSL_CERT_FILE": os.path.abspath("ca.pem")},
        check=True,
        timeout=60,
    )

    history = courier("history", folder)
    replies = [[a.get("status") for a in json.loads(line)["attempts"]] for line in history.splitlines()]
    assert replies == [[204]] * accounts, (
        f"with {open_files} files and {places} places, {accounts - replies.count([204])} posts to {address} failed"
    )


def make_certificate():
    new = "openssl req -x509 -newkey ec -pkeyopt ec_paramgen_curve:P-256 -nodes -days 2"
    for command in (
        f"{new} -subj /CN=ca -keyout ca.key -out ca.pem",
        f"{new} -subj /CN=endpoint -keyout endpoint.key -out endpoint.pem -CA ca.pem -CAkey ca.key"
        " -addext subjectAltName=IP:127.0.0.1 -addext basicConstraints=CA:FALSE",
    ):
        subprocess.run(command.split(), capture_output=True, check=True)

    context = ssl.SSLContext(ssl.PROTOCOL_TLS_SERVER)
    context.load_cert_chain("endpoint.pem", "endpoint.key")
    return context


async def main():
    _, most_files = resource.getrlimit(resource.RLIMIT_NOFILE)
    resource.setrlimit(resource.RLIMIT_NOFILE, (min(most_files, 4096), most_files))
    for scheme, context in (("http", None), ("https", make_certificate())):
        server = await asyncio.start_server(endpoint, "127.0.0.1", 0, backlog=1024, ssl=context)
        address = f"{scheme}://127.0.0.1:{server.sockets[0].getsockname()[1]}"
        await check(address, open_files=256, places=256, accounts=300)

        # Whatever the limit and the option, only an endpoint can make a post to it fail.
        for open_files in (48, 100, 200):
            sizes = (open_files // 2, open_files - 1, open_files * 2, 65_535)
            await asyncio.gather(*(check(address, open_files, places, open_files) for places in sizes))


asyncio.run(main())
