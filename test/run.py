#!/usr/bin/env python3
"""Runs the built server on real sockets and a real disk: a whole heating run, which is checked
against the rules from outside, and then the largest steps, known lines, changes of tolerance, many
watchers and a kill."""
import math
import random
import subprocess
import time

from harness import PORT, TIMEOUT, command, connect, open_step, running_server, talk, whole_step

COPPER = 1.540598


def send(requests):
    """Sends requests that must all be accepted, and returns the reports in their replies. Each is a
    dictionary from a line's first word to those lines' other words."""
    found = []
    for kind, *words in map(str.split, talk(requests).splitlines()):
        assert kind != "ERR", words
        if kind == "REPORT":
            found.append({})
        if kind != "OK":
            found[-1].setdefault(kind, []).append(words)
    return found


def position(wavelength, a, c, h, k, l):
    sine = wavelength / 2 * math.sqrt((h * h + k * k) / a**2 + l * l / c**2)
    return 2 * math.degrees(math.asin(sine))


def check_rules(report, wavelength, tolerance):
    """Checks a report on a face-centered lattice."""
    reference = float(report["REPORT"][0][3])
    by_line = {}
    for number, angle, *hkl, predicted in report.get("ASSIGNED", []):
        h, k, l = map(int, hkl)
        assert h % 2 == k % 2 == l % 2
        assert abs(position(wavelength, reference, reference, h, k, l) - float(predicted)) < 1e-5
        assert abs(float(angle) - float(predicted)) < tolerance + 1e-9
        by_line.setdefault(h * h + k * k + l * l, []).append(number)
    splits = {sum(int(i)**2 for i in split[:3]): split[3:] for split in report.get("SPLIT", [])}
    assert splits == {line: peaks for line, peaks in by_line.items() if len(peaks) > 1}
    assert ("TRANSITION" in report) == bool(splits)
    assert "CELL" not in report or len(report["ASSIGNED"]) >= 3


def heating_run():
    """The cell grows by 1% with noisy peaks and an impurity, and turns tetragonal at 800 °C."""
    rng = random.Random(1)
    temperatures = range(25, 1025, 5)
    edges = [4.2 * (1 + 1e-5 * (temperature - 25)) for temperature in temperatures]
    indices = [(1, 1, 1), (2, 0, 0), (0, 0, 2), (2, 2, 0), (2, 0, 2), (3, 1, 1), (2, 2, 2), (4, 2, 0)]
    requests = f"RUN oxide F 4.2 {COPPER} 0.15\n"
    for number, (temperature, a) in enumerate(zip(temperatures, edges), 1):
        c = a * 1.002 if temperature >= 800 else a
        lines = sorted({round(position(COPPER, a, c, *hkl), 6) for hkl in indices})
        angles = [26.64] + [angle + rng.gauss(0, 0.005) for angle in lines]
        requests += whole_step("oxide", number, temperature, angles)

    found = send(requests)
    assert len(found) == len(temperatures)
    deviations = []
    for report, temperature, a in zip(found, temperatures, edges):
        check_rules(report, COPPER, 0.15)
        assert report["UNASSIGNED"] == [["1", "26.64000"]]
        assert ("TRANSITION" in report) == (temperature >= 800)
        edge, error, _ = map(float, report["CELL"][0])
        if temperature < 800:
            deviations.append((edge - a, error))

    # The errors that it states are as large as the ones that it makes.
    ratio = math.sqrt(sum(off**2 for off, _ in deviations) / sum(e**2 for _, e in deviations))
    assert 0.8 < ratio < 1.25, ratio
    return found


def largest_steps(count):
    """Full steps for the largest cell at the shortest wavelength, beside a client that never reads."""
    rng = random.Random(2)
    send("RUN large F 99.9 0.1 5\n")
    with connect("WATCH large 1\n"):
        found = send("".join(
            whole_step("large", number, 25, [rng.uniform(0.01, 179.99) for _ in range(1000)])
            for number in range(1, count + 1)
        ))
    assert len(found) == count
    for report in found:
        check_rules(report, 0.1, 5)
    return found


def timed_step(name, angles):
    """Sends a run's first step, and checks how long its end takes."""
    send(open_step(name, 1, 25, angles))
    began = time.monotonic()
    found = send(f"END {name} 1 {len(angles)}\n")
    assert time.monotonic() - began < 1
    return found


def longest_searches():
    """The lowest 1,000 lines of a cell that has moved, and then the most lines that are swept."""
    def without_fours(line):
        return line if line % 4 else without_fours(line // 4)

    def angle(edge, line):
        return 2 * math.degrees(math.asin(COPPER * math.sqrt(line) / (2 * edge)))

    rng = random.Random(3)
    lines = [n for n in range(1, 4000) if n % 8 == 3 or (n % 4 == 0 and without_fours(n) % 8 != 7)]
    found = []
    for name, centering, angles in [
        ("moved", "F", [angle(49, line) for line in lines[:1000]]),
        ("dense", "P", [angle(50, rng.uniform(1900, 2100)) for _ in range(1000)]),
    ]:
        send(f"RUN {name} {centering} 50 {COPPER} 0.001\n")
        found += timed_step(name, angles)
    check_rules(found[0], COPPER, 0.001)
    assert found[0]["CELL"] == [["49.000000", "0.000000", "1000"]]
    return found


def rising_stage():
    """Ceria is heated in corundum, with platinum, on a stage that rises until it shifts by 0.1°."""
    rng = random.Random(4)
    known = [("holder", 1.2392, 8), ("standard", 2.2653, 9), ("standard", 1.9618, 9), ("standard", 1.3872, 9)]
    requests = f"RUN ceria F 5.4116 {COPPER} 0.2\n" + "".join(
        f"LINE ceria {i} {kind} {d} {expansion} 0.15\n" for i, (kind, d, expansion) in enumerate(known, 1)
    )
    edges = [5.4116 * (1 + 12e-6 * 25 * i) for i in range(40)]
    for i, a in enumerate(edges):
        spacings = [d * (1 + expansion * 25e-6 * i) for _, d, expansion in known]
        spacings += [a / math.sqrt(line) for line in (3, 4, 8, 11, 19)]
        thetas = [math.asin(COPPER / (2 * d)) for d in spacings]
        angles = [2 * math.degrees(t) + i / 390 * math.cos(t) + rng.gauss(0, 0.0005) for t in thetas]
        requests += whole_step("ceria", i + 1, 25 + 25 * i, angles)

    found = send(requests)
    assert len(found) == len(edges)
    for i, (report, a) in enumerate(zip(found, edges)):
        assert "TRANSITION" not in report and len(report["KNOWN"]) == 4
        assert abs(float(report["SHIFT"][0][0]) - i / 390) < 0.002
    slope = (float(found[-1]["CELL"][0][0]) - float(found[0]["CELL"][0][0])) / (edges[-1] - edges[0])
    assert abs(slope - 1) < 0.005, slope
    return found


def most_known_lines():
    """Every peak of a full step is in the window of all 200 lines, and the rest are searched."""
    rng = random.Random(5)
    send(f"RUN crowded P 50 {COPPER} 0.001\n" + "".join(
        f"LINE crowded {i} standard {rng.uniform(1.0031, 1.0098)} 9 1\n" for i in range(1, 201)
    ))
    found = timed_step("crowded", [units / 1e5 for units in rng.sample(range(9_945_000, 10_035_000), 1000)])
    assert len({words[2] for words in found[0]["KNOWN"]}) == 200 and found[0]["SHIFT"][0][1] == "200"
    return found


def planned_ramp():
    """Tolerances are planned out of order for 100,000 steps, and the first 20 of those are full."""
    rng = random.Random(6)
    plan = {number: rng.randint(1, 500_000) / 1e5 for number in range(1, 100_001)}
    plan.update({1: 0.00001, 2: 5})
    send(f"RUN ramp F 20 {COPPER} 0.05\n" + "".join(
        f"TOLERANCE ramp {number} {plan[number]}\n" for number in rng.sample(list(plan), len(plan))
    ))
    found = send("".join(
        whole_step("ramp", number, 25, [rng.uniform(0.01, 179.99) for _ in range(1000)])
        for number in range(1, 21)
    ))
    assert len(found) == 20
    for number, report in enumerate(found, 1):
        assert report["TOLERANCE"] == [[f"{plan[number]:.5f}"]]
        check_rules(report, COPPER, plan[number])
    return found


def many_watchers():
    watchers = [connect() for _ in range(500)]
    send("RUN busy F 4.2 1.54 0.1\n")
    for watcher in watchers:
        watcher.sendall(b"WATCH busy 1\n")
    send(whole_step("busy", 1, 25, []))
    expected = b"OK WATCH busy 1\nREPORT busy 1 25.00 4.200000\nNOCELL 0\nDONE busy 1\n"
    for watcher in watchers:
        with watcher:
            assert watcher.makefile("rb").read(len(expected)) == expected


def timed(what, work):
    began = time.monotonic()
    result = work()
    print(f"{what}: {time.monotonic() - began:.2f} s")
    return result


with running_server(log="server.log"):
    oxide = timed("a heating run", heating_run)
    large = timed("the largest steps", lambda: largest_steps(100))
    searched = timed("the longest searches", longest_searches)
    ceria = timed("a rising stage", rising_stage)
    crowded = timed("the most known lines", most_known_lines)
    ramp = timed("a planned ramp", planned_ramp)
    timed("many watchers", many_watchers)

    # A second server can't use the same journal.
    second = subprocess.run(command(port=PORT + 1), capture_output=True, timeout=TIMEOUT)
    assert second.returncode == 3

killed_at = time.monotonic()
with running_server(log="server.log") as server:
    print(f"a restart: {time.monotonic() - killed_at:.2f} s")
    assert send("WATCH oxide 1\n") == oxide
    assert send("WATCH large 1\n") == large
    assert send("WATCH moved 1\nWATCH dense 1\n") == searched
    assert send("WATCH ceria 1\nWATCH crowded 1\n") == ceria + crowded
    assert send("WATCH ramp 1\n") == ramp

    server.terminate()
    assert server.wait(timeout=30) == 0
