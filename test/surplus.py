#!/usr/bin/env python3
"""Has 1,500 clients ask the built server to watch, and never close, and checks that the
acquisition's new connection is answered at once, and that each of them gets its answer too."""
import time

from harness import connect, running_server

CROWD = 1500

with running_server():
    report = "REPORT r 1 25.00 5.411600\nNOCELL 0\nDONE r 1\n"
    with connect("RUN r F 5.4116 1.540598 0.3\nSTEP r 1 25\nEND r 1 0\n").makefile() as replies:
        expected = "OK RUN r\nOK STEP r 1\nOK END r 1\n" + report
        assert replies.read(len(expected)) == expected

    crowd = [connect("WATCH r 1\n").makefile() for _ in range(CROWD)]
    began = time.monotonic()
    assert connect("STEP r 2 25\n").makefile().readline() == "OK STEP r 2\n"
    wait = time.monotonic() - began
    print(f"the acquisition waited {wait:.3f} s")
    assert wait < 2

    placed = 0
    for client in crowd:
        if (first := client.readline()) == "OK WATCH r 1\n":
            assert client.read(len(report)) == report
            placed += 1
        else:
            assert first + client.read() == "ERR busy\n"
    assert placed == 500
