#!/usr/bin/env python3
"""Has 500 watchers ask the built server for the largest reports and read none of them, and checks
that the acquisition is neither kept waiting nor refused for lack of memory, even when it
connects behind 1,000 more."""
import math
import socket
import time

from harness import connect, open_step, running_server

STEPS = 20

# Every one of 500 lines is split, which makes a report as long and as slow to word as any.
LINES = [line for line in range(1, 800) if line % 8 in (1, 2, 3, 5, 6)]
ANGLES = [
    2 * math.degrees(math.asin(1.54 * math.sqrt(line) / (2 * 30))) + offset
    for line in LINES
    for offset in (-0.004, 0.004)
]


def ask(requests, count=1):
    acquisition.sendall(requests.encode())
    return [replies.readline() for _ in range(count)]


def measure(step):
    """Sends a step, and returns its report."""
    confirmations = ask(open_step("big", step, 25, ANGLES), 1 + len(ANGLES))
    assert confirmations[0] == f"OK STEP big {step}\n"
    assert ask(f"END big {step} {len(ANGLES)}\n") == [f"OK END big {step}\n"]
    report = ask("", len(ANGLES) + len(LINES) + 4)
    assert report[-1] == f"DONE big {step}\n"
    return "".join(report)


def longest_wait(seconds):
    """Asks for the status again and again, which doesn't depend on how fast the disk is."""
    waits = []
    end = time.monotonic() + seconds
    while (began := time.monotonic()) < end:
        assert ask("STATUS big\n") == [f"OK STATUS big next STEP {STEPS + 1}\n"]
        waits.append(time.monotonic() - began)
    return max(waits)


with running_server(memory="16M"):
    acquisition = connect(small_buffers=True)
    replies = acquisition.makefile()
    assert ask("RUN big P 30 1.54 0.02\n") == ["OK RUN big\n"]
    reports = [measure(step) for step in range(1, STEPS + 1)]

    watchers = [connect(small_buffers=True) for _ in range(500)]
    for watcher in watchers:
        watcher.sendall(b"WATCH big 1\n")
    for watcher in watchers:
        assert watcher.recv(2, socket.MSG_PEEK) == b"OK"

    # These come while the server is at its busiest, and have to be cleared many to a round.
    surplus = [connect(small_buffers=True) for _ in range(1000)]
    for watcher in surplus:
        watcher.sendall(b"WATCH big 1\n")
    began = time.monotonic()
    acquisition = connect(small_buffers=True)
    replies = acquisition.makefile()
    assert ask("RUN big P 30 1.54 0.02\n") == ["OK RUN big\n"]
    wait = time.monotonic() - began
    print(f"the wait to connect: {wait:.3f} s")
    assert wait < 2

    wait = longest_wait(8)
    print(f"the longest wait: {wait:.3f} s")
    reports.append(measure(STEPS + 1))
    assert wait < 1

    # The others don't hold up a watcher that starts to read.
    expected = "OK WATCH big 1\n" + "".join(reports)
    assert watchers[-1].makefile().read(len(expected)) == expected
