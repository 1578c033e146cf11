#!/usr/bin/env python3
"""Has 500 watchers send the built server many requests, and checks that the acquisition is
neither kept waiting nor refused for lack of memory, whether or not they read the replies."""
import contextlib
import os
import resource
import selectors
import socket
import subprocess
import tempfile
import time

PORT = int(os.environ["PORT"])
COMMAND = [os.environ["PROGRAM"], "--listen", f"127.0.0.1:{PORT}", "--data"]
CERIA = [28.546, 33.08, 47.482, 56.341, 59.087, 69.411]
servers = []


def connect():
    return socket.create_connection(("127.0.0.1", PORT), timeout=60)


def talk(requests):
    with connect() as client:
        client.sendall(requests.encode())
        client.shutdown(socket.SHUT_WR)
        return client.makefile().read()


def stop():
    for server in servers:
        server.kill()
        server.wait()


def start(memory, angles):
    """Starts a new server with one ended step, and returns that step's report."""
    stop()
    servers.append(subprocess.Popen(
        [*COMMAND, tempfile.mkdtemp(dir=".")], stdout=subprocess.PIPE, stderr=subprocess.DEVNULL,
        env={**os.environ, "STET_MEMORY": memory},
    ))
    assert servers[-1].stdout.readline().startswith(b"listening on")
    peaks = "".join(f"PEAK r 1 {i} {angle}\n" for i, angle in enumerate(angles, 1))
    replies = talk(f"RUN r F 5.4116 1.540598 0.3\nSTEP r 1 25\n{peaks}END r 1 {len(angles)}\n")
    return replies.split("OK END r 1\n")[1]


def flood(requests, count=500):
    """Returns watchers that have each sent as much of the requests as their socket would take."""
    watchers = [connect() for _ in range(count)]
    sent = []
    for watcher in watchers:
        watcher.setblocking(False)
        sent.append(watcher.send(b"WATCH r 1\n" + requests) - len(b"WATCH r 1\n"))
    return watchers, sent


def watchers_that_read():
    report = start("64M", CERIA)
    requests = b"STATUS r\n" * 20_000
    expected = f"OK WATCH r 1\n{report}".encode() + b"OK STATUS r next STEP 2\n" * 20_000
    watchers, sent = flood(requests)
    heard = [0] * len(watchers)
    with selectors.DefaultSelector() as waiting:
        for i, watcher in enumerate(watchers):
            waiting.register(watcher, selectors.EVENT_READ, i)
        while waiting.get_map():
            ready = waiting.select(60)
            assert ready
            for (watcher, _, _, i), _ in ready:
                replies = watcher.recv(1 << 20)
                assert replies and expected.startswith(replies, heard[i])
                heard[i] += len(replies)
                if sent[i] < len(requests):
                    with contextlib.suppress(BlockingIOError):
                        sent[i] += watcher.send(requests[sent[i]:])
                if heard[i] == len(expected):
                    waiting.unregister(watcher)
    assert talk("STEP r 2 25\n") == "OK STEP r 2\n"


def watchers_that_dont_read():
    start("128M", CERIA)
    watchers, _ = flood(b"STATUS r\n" * 100_000)
    time.sleep(15)
    assert talk("STEP r 2 25\n") == "OK STEP r 2\n"


def throughout_a_flood(request, count=500):
    """Steps are sent all the while, beside watchers of a full step that never read."""
    start("64M", [i / 6 for i in range(1, 1001)])
    watchers, _ = flood(request * (300_000 // len(request)), count)
    waits = []
    end = time.monotonic() + 3
    while (began := time.monotonic()) < end:
        assert talk("STATUS r\n") == "OK STATUS r next STEP 2\n"
        waits.append(time.monotonic() - began)
        name = f"new{len(waits)}"
        assert talk(f"RUN {name} P 4 1.54 0.1\nSTEP {name} 1 25\n") == f"OK RUN {name}\nOK STEP {name} 1\n"
    print(f"{count} that send {request}: the longest wait was {max(waits):.3f} s")
    assert max(waits) < 2


_, most_files = resource.getrlimit(resource.RLIMIT_NOFILE)
resource.setrlimit(resource.RLIMIT_NOFILE, (min(most_files, 4096), most_files))
try:
    watchers_that_read()
    watchers_that_dont_read()
    for request in [b"STATUS r\n", b"END r 1 1000\n", b"STATUS ?\n", b"\n"]:
        throughout_a_flood(request)
    throughout_a_flood(b"STATUS r\n", count=1500)
finally:
    stop()
