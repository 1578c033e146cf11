#!/usr/bin/env python3
"""Fills the built server's memory, and checks that it refuses more, keeps what it confirmed, and
can start again within the same limit."""
from harness import running_server, talk, whole_step

ANGLES = [i / 6 for i in range(1, 1001)]
MAX_STEPS = 1000  # About four times what fits.


def fill():
    """Returns the reports so far, the step that didn't fit, and how many of its requests did."""
    reports = []
    for number in range(1, MAX_STEPS + 1):
        replies = talk(whole_step("big", number, 25, ANGLES)).splitlines()
        if "ERR full" in replies:
            taken = replies.index("ERR full")
            assert all(reply.startswith("OK") for reply in replies[:taken])
            assert set(replies[taken + 1:]) <= {"ERR out-of-order"}
            return reports, number, taken
        assert replies[-1] == f"DONE big {number}"
        reports += [line for line in replies if not line.startswith("OK")]
    raise AssertionError("the memory never filled")


def everything():
    return talk("WATCH big 1\nSTATUS big\n").splitlines()


with running_server(memory="16M"):
    assert talk("RUN big F 99.9 0.1 5\n") == "OK RUN big\n"
    reports, number, taken = fill()
    assert number > 100, number  # A server that refused early would pass the rest.

    place = f"PEAK {number} {taken}" if taken else f"STEP {number}"
    confirmed = ["OK WATCH big 1", *reports, f"OK STATUS big next {place}"]
    assert everything() == confirmed

with running_server(memory="16M"):
    assert everything() == confirmed

with running_server(memory="64M"):
    rest = whole_step("big", number, 25, ANGLES).splitlines(keepends=True)[taken:]
    assert talk("".join(rest)).endswith(f"\nDONE big {number}\n")
