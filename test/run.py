#!/usr/bin/env python3
"""Runs the built server on real sockets and a real disk: a whole heating run, which is checked
against the rules from outside, and then the largest steps, known lines, changes of tolerance, many
watchers and a kill."""
import math
import os
import random
import socket
import subprocess
import threading
import time

PORT = int(os.environ["PORT"])
COMMAND = [os.environ["PROGRAM"], "--listen", f"127.0.0.1:{PORT}", "--data", "journal"]
COPPER = 1.540598
servers = []


def start():
    with open("server.log", "a") as log:
        servers.append(subprocess.Popen(COMMAND, stdout=subprocess.PIPE, stderr=log))
    assert servers[-1].stdout.readline().startswith(b"listening on")


def connect():
    return socket.create_connection(("127.0.0.1", PORT), timeout=60)


def talk(requests):
    """Sends the requests while it reads, and returns the lines of all the replies."""
    with connect() as client:
        def write():
            client.sendall(requests.encode())
            client.shutdown(socket.SHUT_WR)

        writer = threading.Thread(target=write)
        writer.start()
        lines = client.makefile().read().splitlines()
        writer.join()
    assert not [line for line in lines if line.startswith("ERR")]
    return lines


def step(name, number, temperature, angles):
    peaks = "".join(f"PEAK {name} {number} {i} {angle}\n" for i, angle in enumerate(angles, 1))
    return f"STEP {name} {number} {temperature}\n{peaks}END {name} {number} {len(angles)}\n"


def reports(lines):
    """Returns each report as a dictionary from a line's first word to those lines' other words."""
    found = []
    for kind, *words in map(str.split, lines):
        if kind == "REPORT":
            found.append({})
        if kind != "OK":
            found[-1].setdefault(kind, []).append(words)
    return found


def position(wavelength, a, c, h, k, l):
    sine = wavelength / 2 * math.sqrt((h * h + k * k) / a**2 + l * l / c**2)
    return 2 * math.degrees(math.asin(sine))


def check_rules(report, wavelength, tolerance):
    """Checks a report on a face-centered lattice."""
    reference = float(report["REPORT"][0][3])
    by_line = {}
    for number, angle, *hkl, predicted in report.get("ASSIGNED", []):
        h, k, l = map(int, hkl)
        assert h % 2 == k % 2 == l % 2
        assert abs(position(wavelength, reference, reference, h, k, l) - float(predicted)) < 1e-5
        assert abs(float(angle) - float(predicted)) < tolerance + 1e-9
        by_line.setdefault(h * h + k * k + l * l, []).append(number)
    splits = {sum(int(i)**2 for i in split[:3]): split[3:] for split in report.get("SPLIT", [])}
    assert splits == {line: peaks for line, peaks in by_line.items() if len(peaks) > 1}
    assert ("TRANSITION" in report) == bool(splits)
    assert "CELL" not in report or len(report["ASSIGNED"]) >= 3


def heating_run():
    """The cell grows by 1% with noisy peaks and an impurity, and turns tetragonal at 800 °C."""
    rng = random.Random(1)
    temperatures = range(25, 1025, 5)
    edges = [4.2 * (1 + 1e-5 * (temperature - 25)) for temperature in temperatures]
    indices = [(1, 1, 1), (2, 0, 0), (0, 0, 2), (2, 2, 0), (2, 0, 2), (3, 1, 1), (2, 2, 2), (4, 2, 0)]
    requests = f"RUN oxide F 4.2 {COPPER} 0.15\n"
    for number, (temperature, a) in enumerate(zip(temperatures, edges), 1):
        c = a * 1.002 if temperature >= 800 else a
        lines = sorted({round(position(COPPER, a, c, *hkl), 6) for hkl in indices})
        angles = [26.64] + [angle + rng.gauss(0, 0.005) for angle in lines]
        requests += step("oxide", number, temperature, angles)

    found = reports(talk(requests))
    assert len(found) == len(temperatures)
    deviations = []
    for report, temperature, a in zip(found, temperatures, edges):
        check_rules(report, COPPER, 0.15)
        assert report["UNASSIGNED"] == [["1", "26.64000"]]
        assert ("TRANSITION" in report) == (temperature >= 800)
        edge, error, _ = map(float, report["CELL"][0])
        if temperature < 800:
            deviations.append((edge - a, error))

    # The errors that it states are as large as the ones that it makes.
    ratio = math.sqrt(sum(off**2 for off, _ in deviations) / sum(e**2 for _, e in deviations))
    assert 0.8 < ratio < 1.25, ratio
    return found


def largest_steps(count):
    """Full steps for the largest cell at the shortest wavelength, beside a client that never reads."""
    rng = random.Random(2)
    talk("RUN large F 99.9 0.1 5\n")
    with connect() as deaf:
        deaf.sendall(b"WATCH large 1\n")
        found = reports(talk("".join(
            step("large", number, 25, [rng.uniform(0.01, 179.99) for _ in range(1000)])
            for number in range(1, count + 1)
        )))
    assert len(found) == count
    for report in found:
        check_rules(report, 0.1, 5)
    return found


def timed_step(name, angles):
    """Sends a run's first step, and checks how long its end takes."""
    *peaks, end = step(name, 1, 25, angles).splitlines(keepends=True)
    talk("".join(peaks))
    began = time.monotonic()
    found = reports(talk(end))
    assert time.monotonic() - began < 1
    return found


def longest_searches():
    """The lowest 1,000 lines of a cell that has moved, and then the most lines that are swept."""
    def without_fours(line):
        return line if line % 4 else without_fours(line // 4)

    def angle(edge, line):
        return 2 * math.degrees(math.asin(COPPER * math.sqrt(line) / (2 * edge)))

    rng = random.Random(3)
    lines = [n for n in range(1, 4000) if n % 8 == 3 or (n % 4 == 0 and without_fours(n) % 8 != 7)]
    found = []
    for name, centering, angles in [
        ("moved", "F", [angle(49, line) for line in lines[:1000]]),
        ("dense", "P", [angle(50, rng.uniform(1900, 2100)) for _ in range(1000)]),
    ]:
        talk(f"RUN {name} {centering} 50 {COPPER} 0.001\n")
        found += timed_step(name, angles)
    check_rules(found[0], COPPER, 0.001)
    assert found[0]["CELL"] == [["49.000000", "0.000000", "1000"]]
    return found


def rising_stage():
    """Ceria is heated in corundum, with platinum, on a stage that rises until it shifts by 0.1°."""
    rng = random.Random(4)
    known = [("holder", 1.2392, 8), ("standard", 2.2653, 9), ("standard", 1.9618, 9), ("standard", 1.3872, 9)]
    requests = f"RUN ceria F 5.4116 {COPPER} 0.2\n" + "".join(
        f"LINE ceria {i} {kind} {d} {expansion} 0.15\n" for i, (kind, d, expansion) in enumerate(known, 1)
    )
    edges = [5.4116 * (1 + 12e-6 * 25 * i) for i in range(40)]
    for i, a in enumerate(edges):
        spacings = [d * (1 + expansion * 25e-6 * i) for _, d, expansion in known]
        spacings += [a / math.sqrt(line) for line in (3, 4, 8, 11, 19)]
        thetas = [math.asin(COPPER / (2 * d)) for d in spacings]
        angles = [2 * math.degrees(t) + i / 390 * math.cos(t) + rng.gauss(0, 0.0005) for t in thetas]
        requests += step("ceria", i + 1, 25 + 25 * i, angles)

    found = reports(talk(requests))
    assert len(found) == len(edges)
    for i, (report, a) in enumerate(zip(found, edges)):
        assert "TRANSITION" not in report and len(report["KNOWN"]) == 4
        assert abs(float(report["SHIFT"][0][0]) - i / 390) < 0.002
    slope = (float(found[-1]["CELL"][0][0]) - float(found[0]["CELL"][0][0])) / (edges[-1] - edges[0])
    assert abs(slope - 1) < 0.005, slope
    return found


def most_known_lines():
    """Every peak of a full step is in the window of all 200 lines, and the rest are searched."""
    rng = random.Random(5)
    talk(f"RUN crowded P 50 {COPPER} 0.001\n" + "".join(
        f"LINE crowded {i} standard {rng.uniform(1.0031, 1.0098)} 9 1\n" for i in range(1, 201)
    ))
    found = timed_step("crowded", [units / 1e5 for units in rng.sample(range(9_945_000, 10_035_000), 1000)])
    assert len({words[2] for words in found[0]["KNOWN"]}) == 200 and found[0]["SHIFT"][0][1] == "200"
    return found


def planned_ramp():
    """Tolerances are planned out of order for 100,000 steps, and the first 20 of those are full."""
    rng = random.Random(6)
    plan = {number: rng.randint(1, 500_000) / 1e5 for number in range(1, 100_001)}
    plan.update({1: 0.00001, 2: 5})
    talk(f"RUN ramp F 20 {COPPER} 0.05\n" + "".join(
        f"TOLERANCE ramp {number} {plan[number]}\n" for number in rng.sample(list(plan), len(plan))
    ))
    found = reports(talk("".join(
        step("ramp", number, 25, [rng.uniform(0.01, 179.99) for _ in range(1000)])
        for number in range(1, 21)
    )))
    assert len(found) == 20
    for number, report in enumerate(found, 1):
        assert report["TOLERANCE"] == [[f"{plan[number]:.5f}"]]
        check_rules(report, COPPER, plan[number])
    return found


def many_watchers():
    watchers = [connect() for _ in range(500)]
    talk("RUN busy F 4.2 1.54 0.1\n")
    for watcher in watchers:
        watcher.sendall(b"WATCH busy 1\n")
    talk(step("busy", 1, 25, []))
    expected = b"OK WATCH busy 1\nREPORT busy 1 25.00 4.200000\nNOCELL 0\nDONE busy 1\n"
    for watcher in watchers:
        with watcher:
            assert watcher.makefile("rb").read(len(expected)) == expected


def timed(what, work):
    began = time.monotonic()
    result = work()
    print(f"{what}: {time.monotonic() - began:.2f} s")
    return result


try:
    start()
    oxide = timed("a heating run", heating_run)
    large = timed("the largest steps", lambda: largest_steps(100))
    searched = timed("the longest searches", longest_searches)
    ceria = timed("a rising stage", rising_stage)
    crowded = timed("the most known lines", most_known_lines)
    ramp = timed("a planned ramp", planned_ramp)
    timed("many watchers", many_watchers)

    # A second server can't use the same journal.
    second = COMMAND[:2] + [f"127.0.0.1:{PORT + 1}"] + COMMAND[3:]
    assert subprocess.run(second, capture_output=True, timeout=60).returncode == 3

    servers[-1].kill()
    servers[-1].wait()
    timed("a restart", start)
    assert reports(talk("WATCH oxide 1\n")) == oxide
    assert reports(talk("WATCH large 1\n")) == large
    assert reports(talk("WATCH moved 1\nWATCH dense 1\n")) == searched
    assert reports(talk("WATCH ceria 1\nWATCH crowded 1\n")) == ceria + crowded
    assert reports(talk("WATCH ramp 1\n")) == ramp

    servers[-1].terminate()
    assert servers[-1].wait(timeout=30) == 0
finally:
    for server in servers:
        server.kill()
