#!/usr/bin/env python3
"""Has 500 watchers send the built server many requests, and checks that the acquisition is
neither kept waiting nor refused for lack of memory, whether or not they read the replies."""
import contextlib
import selectors
import tempfile
import time

from harness import TIMEOUT, connect, running_server, talk, whole_step

FULL_STEP = [i / 6 for i in range(1, 1001)]
CERIA = [28.546, 33.08, 47.482, 56.341, 59.087, 69.411]


@contextlib.contextmanager
def server_with_step(memory, angles):
    """Runs a new server with one ended step, and gives that step's report."""
    with running_server(tempfile.mkdtemp(dir="."), memory):
        replies = talk("RUN r F 5.4116 1.540598 0.3\n" + whole_step("r", 1, 25, angles))
        yield replies.split("OK END r 1\n")[1]


def flood(requests, count=500):
    """Returns watchers that have each sent as much of the requests as their socket would take."""
    watchers = [connect() for _ in range(count)]
    sent = []
    for watcher in watchers:
        watcher.setblocking(False)
        sent.append(watcher.send(b"WATCH r 1\n" + requests) - len(b"WATCH r 1\n"))
    return watchers, sent


def watchers_that_read(report):
    requests = b"STATUS r\n" * 20_000
    expected = f"OK WATCH r 1\n{report}".encode() + b"OK STATUS r next STEP 2\n" * 20_000
    watchers, sent = flood(requests)
    heard = [0] * len(watchers)
    with selectors.DefaultSelector() as waiting:
        for i, watcher in enumerate(watchers):
            waiting.register(watcher, selectors.EVENT_READ, i)
        while waiting.get_map():
            ready = waiting.select(TIMEOUT)
            assert ready
            for (watcher, _, _, i), _ in ready:
                replies = watcher.recv(1 << 20)
                assert replies and expected.startswith(replies, heard[i])
                heard[i] += len(replies)
                if sent[i] < len(requests):
                    with contextlib.suppress(BlockingIOError):
                        sent[i] += watcher.send(requests[sent[i]:])
                if heard[i] == len(expected):
                    waiting.unregister(watcher)
    assert talk("STEP r 2 25\n") == "OK STEP r 2\n"


def watchers_that_dont_read():
    watchers, _ = flood(b"STATUS r\n" * 100_000)
    time.sleep(15)
    assert talk("STEP r 2 25\n") == "OK STEP r 2\n"


def throughout_a_flood(request, count):
    """Steps are sent all the while, beside watchers of a full step that never read."""
    watchers, _ = flood(request * (300_000 // len(request)), count)
    waits = []
    end = time.monotonic() + 3
    while (began := time.monotonic()) < end:
        assert talk("STATUS r\n") == "OK STATUS r next STEP 2\n"
        waits.append(time.monotonic() - began)
        name = f"new{len(waits)}"
        assert talk(f"RUN {name} P 4 1.54 0.1\nSTEP {name} 1 25\n") == f"OK RUN {name}\nOK STEP {name} 1\n"
    print(f"{count} that send {request}: the longest wait was {max(waits):.3f} s")
    assert max(waits) < 2


with server_with_step("64M", CERIA) as report:
    watchers_that_read(report)

with server_with_step("128M", CERIA):
    watchers_that_dont_read()

for request, count in [
    (b"STATUS r\n", 500),
    (b"END r 1 1000\n", 500),
    (b"STATUS ?\n", 500),
    (b"\n", 500),
    (b"STATUS r\n", 1500),
]:
    with server_with_step("64M", FULL_STEP):
        throughout_a_flood(request, count)
