#!/usr/bin/env python3
"""Reads the built program's reports on random halls as an installer would, and checks them.

It shares nothing with the program, and works out the field by another formula.
"""
import json
import math
import os
import random
import re
import subprocess


def random_hall(rng):
    width, length = rng.randint(6, 30), rng.randint(6, 20)
    xs = {0, width, *rng.sample(range(width), 2)}
    ys = {0, length, *rng.sample(range(length), 2)}
    routes = [[[x, rng.choice([0, 0, *ys - {length}])], [x, length]] for x in xs]
    routes += [[[width, y], [rng.choice([0, 0, *xs - {width}]), y]] for y in ys]
    corners = [(rng.randrange(width), rng.randrange(length)) for _ in range(rng.randint(0, 3))]
    places = {(rng.randint(0, 10 * width) / 10, rng.randint(0, 10 * length) / 10)
              for _ in range(rng.randint(1, 40))}
    return {
        "room": {"width": width, "length": length},
        "amplifier": {"amps": rng.choice([1, 3, 8]), "volts": rng.choice([4, 12, 40])},
        "wire": {"mm2": rng.choice([0.75, 2.5]), "max_turns": 4, "lead": rng.choice([0, 15])},
        "routes": routes,
        "forbidden": [{"from": [x, y], "to": [x + 1, y + 1]} for x, y in corners],
        "seats": [{"name": f"s{index}", "at": at, "height": rng.choice([1.2, 1.7])}
                  for index, at in enumerate(sorted(places))],
    }


def is_between(point, a, b):
    return all(min(a[axis], b[axis]) <= point[axis] <= max(a[axis], b[axis]) for axis in (0, 1))


def field(runs, seat):
    """The vertical field for one ampere, from the angles that each run's ends make at the ear."""
    (x, y), total = seat["at"], 0
    for a, b in runs:
        size = math.dist(a, b)
        east, north = (b[0] - a[0]) / size, (b[1] - a[1]) / size
        along = (x - a[0]) * east + (y - a[1]) * north
        left = (y - a[1]) * east - (x - a[0]) * north
        distance = math.hypot(left, seat["height"])
        angles = math.sin(math.atan2(along, distance)) + math.sin(math.atan2(size - along, distance))
        total += angles * left / (4 * math.pi * distance**2)
    return total


def check_path(hall, runs):
    assert runs[0][0] == runs[-1][1], "the circuit isn't closed"
    for a, b in runs:
        # Routes and forbidden areas are on whole meters, so half meters miss nothing.
        steps = round(2 * math.dist(a, b))
        for step in range(steps + 1):
            point = [a[axis] + (b[axis] - a[axis]) * step / steps for axis in (0, 1)]
            assert any(is_between(point, *route) for route in hall["routes"]), point
            assert not any(is_between(point, f["from"], f["to"]) for f in hall["forbidden"]), point


def check_seats(hall, runs, amps, turns, report):
    rows = re.findall(r"^  (s\d+) +\(.*\) +(no signal|\S+ dB) +(.*)$", report, re.M)
    assert [name for name, _, _ in rows] == [seat["name"] for seat in hall["seats"]]
    rounding = 0.05 + 20 * math.log10(amps / (amps - 0.005))  # of the level and the current
    for seat, (_, printed, verdict) in zip(hall["seats"], rows):
        strength = abs(field(runs, seat)) * amps * turns / 0.4
        if printed == "no signal":
            assert strength < 0.001 and verdict == "weak"
            continue
        level = float(printed.split()[0])
        assert abs(level - 20 * math.log10(strength)) <= rounding, seat
        assert verdict == ("weak" if level < -3 else "too strong" if level > 3 else "good")

    verdicts = [verdict for _, _, verdict in rows]
    counts = ", ".join(f"{verdicts.count(name)} {name}" for name in ("weak", "good", "too strong"))
    assert f"Seats    {counts}\n" in report


def check(hall, report):
    turns, amps, volts, wire = (float(re.search(rf"^  {name} +(\S+)", report, re.M)[1])
                                for name in ("Turns", "Current", "Voltage", "Wire"))
    directions = report.split("\n\n")[1]
    points = [(int(x), int(y)) for x, y in re.findall(r"\((\d+), (\d+)\)", directions)]
    runs = list(zip(points, points[1:]))
    check_path(hall, runs)
    check_seats(hall, runs, amps, turns, report)
    assert turns in (1, 2, 3, 4)
    assert amps <= hall["amplifier"]["amps"] and volts <= hall["amplifier"]["volts"]
    assert wire == turns * sum(math.dist(a, b) for a, b in runs) + 2 * hall["wire"]["lead"]
    assert volts > amps * 0.01724 * wire / hall["wire"]["mm2"], "that's less than Ohm's law needs"


headlines = []
for seed in range(300):
    hall = random_hall(random.Random(seed))
    run = subprocess.run([os.environ["PROGRAM"], "--all-seats"], input=json.dumps(hall),
                         capture_output=True, text=True)
    try:
        assert run.returncode == (1 if run.stdout.startswith("No layout") else 0)
        if run.returncode == 0:
            check(hall, run.stdout)
    except AssertionError:
        print(f"seed {seed}: {json.dumps(hall)}\n{run.stdout}{run.stderr}")
        raise
    headlines.append(run.stdout.splitlines()[0])

for shape in ("perimeter", "figure-eight"):
    assert headlines.count(f"Most even layout: {shape}") >= 30, f"too few halls got a {shape}"
