#!/usr/bin/env python3
"""Fills the built server's memory, and checks that it refuses more, keeps what it confirmed, and
can start again within the same limit."""
import os
import socket
import subprocess
import threading

PORT = int(os.environ["PORT"])
COMMAND = [os.environ["PROGRAM"], "--listen", f"127.0.0.1:{PORT}", "--data", "journal"]
PEAKS = 1000
MAX_STEPS = 1000  # About four times what fits.
servers = []


def restart(memory):
    for server in servers:
        server.kill()
        server.wait()
    servers.append(subprocess.Popen(
        COMMAND, stdout=subprocess.PIPE, stderr=subprocess.DEVNULL,
        env={**os.environ, "STET_MEMORY": memory},
    ))
    assert servers[-1].stdout.readline().startswith(b"listening on")


def talk(requests):
    """Sends the requests while it reads, and returns the lines of all the replies."""
    with socket.create_connection(("127.0.0.1", PORT), timeout=60) as client:
        def write():
            client.sendall("".join(f"{request}\n" for request in requests).encode())
            client.shutdown(socket.SHUT_WR)

        writer = threading.Thread(target=write)
        writer.start()
        lines = client.makefile().read().splitlines()
        writer.join()
    return lines


def step(number):
    peaks = [f"PEAK big {number} {i} {i / 6}" for i in range(1, PEAKS + 1)]
    return [f"STEP big {number} 25", *peaks, f"END big {number} {PEAKS}"]


def fill():
    """Returns the reports so far, the step that didn't fit, and how many of its requests did."""
    reports = []
    for number in range(1, MAX_STEPS + 1):
        replies = talk(step(number))
        if "ERR full" in replies:
            taken = replies.index("ERR full")
            assert all(reply.startswith("OK") for reply in replies[:taken])
            assert set(replies[taken + 1:]) <= {"ERR out-of-order"}
            return reports, number, taken
        assert replies[-1] == f"DONE big {number}"
        reports += [line for line in replies if not line.startswith("OK")]
    raise AssertionError("the memory never filled")


try:
    restart("16M")
    assert talk(["RUN big F 99.9 0.1 5"]) == ["OK RUN big"]
    reports, number, taken = fill()
    assert number > 100, number  # A server that refused early would pass the rest.

    place = f"PEAK {number} {taken}" if taken else f"STEP {number}"
    everything = ["OK WATCH big 1", *reports, f"OK STATUS big next {place}"]
    assert talk(["WATCH big 1", "STATUS big"]) == everything
    restart("16M")
    assert talk(["WATCH big 1", "STATUS big"]) == everything

    restart("64M")
    assert talk(step(number)[taken:])[-1] == f"DONE big {number}"
finally:
    for server in servers:
        server.kill()
