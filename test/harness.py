"""What the scripts beside this file share. It has no #! line, so it isn't run as one of them."""
import contextlib
import os
import resource
import socket
import subprocess
import threading

PORT = int(os.environ["PORT"])
TIMEOUT = 60

# A crowd takes more files than the usual soft limit allows.
_, _most_files = resource.getrlimit(resource.RLIMIT_NOFILE)
resource.setrlimit(resource.RLIMIT_NOFILE, (min(_most_files, 4096), _most_files))


def command(data="journal", port=PORT):
    return [os.environ["PROGRAM"], "--listen", f"127.0.0.1:{port}", "--data", data]


@contextlib.contextmanager
def running_server(data="journal", memory=None, log=os.devnull):
    """Starts the built server and waits until it listens. It's killed at the end of the block, so
    a second block with the same data is a restart after a crash."""
    env = {**os.environ, "STET_MEMORY": memory} if memory else None
    with open(log, "a") as errors:
        server = subprocess.Popen(command(data), stdout=subprocess.PIPE, stderr=errors, env=env)
    with server:
        try:
            assert server.stdout.readline().startswith(b"listening on")
            yield server
        finally:
            server.kill()


def connect(requests="", small_buffers=False):
    """Returns a new connection that has sent the requests. Without small buffers, the system holds
    megabytes for a client that doesn't read, before the server has to hold any."""
    client = socket.socket()
    client.settimeout(TIMEOUT)
    if small_buffers:
        client.setsockopt(socket.SOL_SOCKET, socket.SO_RCVBUF, 4096)
        client.setsockopt(socket.IPPROTO_TCP, socket.TCP_MAXSEG, 1000)
    client.connect(("127.0.0.1", PORT))
    client.sendall(requests.encode())
    return client


def talk(requests):
    """Sends the requests on a new connection while it reads, and returns all of the replies."""
    with connect() as client:
        def write():
            client.sendall(requests.encode())
            client.shutdown(socket.SHUT_WR)

        writer = threading.Thread(target=write)
        writer.start()
        replies = client.makefile().read()
        writer.join()
    return replies


def open_step(name, number, temperature, angles):
    peaks = "".join(f"PEAK {name} {number} {i} {angle}\n" for i, angle in enumerate(angles, 1))
    return f"STEP {name} {number} {temperature}\n{peaks}"


def whole_step(name, number, temperature, angles):
    return open_step(name, number, temperature, angles) + f"END {name} {number} {len(angles)}\n"
