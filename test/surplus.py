#!/usr/bin/env python3
"""Has 1,500 clients ask the built server to watch, and never close, and checks that the
acquisition's new connection is answered at once, and that each of them gets its answer too."""
import os
import resource
import socket
import subprocess
import time

PORT = int(os.environ["PORT"])
COMMAND = [os.environ["PROGRAM"], "--listen", f"127.0.0.1:{PORT}", "--data", "journal"]
CROWD = 1500


def connect(requests):
    client = socket.create_connection(("127.0.0.1", PORT), timeout=60)
    client.sendall(requests.encode())
    return client.makefile()


_, most_files = resource.getrlimit(resource.RLIMIT_NOFILE)
resource.setrlimit(resource.RLIMIT_NOFILE, (min(most_files, 4096), most_files))
server = subprocess.Popen(COMMAND, stdout=subprocess.PIPE, stderr=subprocess.DEVNULL)
try:
    assert server.stdout.readline().startswith(b"listening on")
    report = "REPORT r 1 25.00 5.411600\nNOCELL 0\nDONE r 1\n"
    with connect("RUN r F 5.4116 1.540598 0.3\nSTEP r 1 25\nEND r 1 0\n") as replies:
        expected = "OK RUN r\nOK STEP r 1\nOK END r 1\n" + report
        assert replies.read(len(expected)) == expected

    crowd = [connect("WATCH r 1\n") for _ in range(CROWD)]
    began = time.monotonic()
    assert connect("STEP r 2 25\n").readline() == "OK STEP r 2\n"
    wait = time.monotonic() - began
    print(f"the acquisition waited {wait:.3f} s")
    assert wait < 2

    placed = 0
    for client in crowd:
        if (first := client.readline()) == "OK WATCH r 1\n":
            assert client.read(len(report)) == report
            placed += 1
        else:
            assert first + client.read() == "ERR busy\n"
    assert placed == 500
finally:
    server.kill()
