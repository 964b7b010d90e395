#!/usr/bin/env python3
"""Gives the amplifiers of random halls a knob, and checks the built program's Knob lines."""
import collections
import json
import multiprocessing
import random
import re
from fractions import Fraction

from model import click_currents, impedances, in_millimeters, nearest_clicks
from random_halls import millimeter_hall, run_program, whole_meter_hall
from random_seatings import seated_hall

NO_CLICK = "none: even the lowest click needs too much voltage"
CURRENT = r"^  Current  (\S+) A"

# This many Knob lines have to be decided in each way, or the checks would show little.
FEWEST_LINES = {"nearest": 500, "tie": 50, "too much voltage": 100, "none": 50}


def ohms_of(hall, report):
    """For the printed wire and turns."""
    heading, directions = report.split("\n\n")[:2]
    points = [in_millimeters(*point) for point in re.findall(r"\((\S+), (\S+)\)", directions)]
    turns = int(re.search(r"Turns +(\d+)", heading)[1])
    return impedances(hall, list(zip(points, points[1:])))[turns]


def expected_knob(amplifier, printed, ohms):
    """What the line should say, and how that was decided."""
    currents = click_currents(amplifier)
    fitting = {click: amps for click, amps in currents.items() if amps * ohms <= amplifier["volts"]}
    if not fitting:
        return NO_CLICK, "none"

    click, *tied = nearest_clicks(fitting, printed)
    way = ("too much voltage" if click != nearest_clicks(currents, printed)[0]
           else "tie" if tied else "nearest")
    return f"click {click} of {amplifier['clicks']}", way


def run_and_check(hall, options, clicks, **ratings):
    """Returns how each Knob line was decided."""
    amplifier = {**hall["amplifier"], **ratings}
    plain = run_program({**hall, "amplifier": amplifier}, *options)
    amplifier["clicks"] = clicks
    run = run_program({**hall, "amplifier": amplifier}, *options)
    knobs = [expected_knob(amplifier, printed, ohms_of(hall, plain.stdout))
             for printed in re.findall(CURRENT, plain.stdout, re.M)]
    lines = (f"  Knob     {text}\n" for text, _ in knobs)
    expected = re.sub(r"^(?=  Voltage  )", lambda _: next(lines), plain.stdout, flags=re.M)
    try:
        assert plain.returncode == (0 if knobs else 1)
        assert (run.returncode, run.stdout, run.stderr) == (plain.returncode, expected, "")
        if "--one-current" in options:
            assert len(set(re.findall(r"^  Knob .*", run.stdout, re.M))) <= 1
    except Exception:
        print(f"{options} {json.dumps({**hall, 'amplifier': amplifier})}\n{run.stdout}{run.stderr}")
        raise
    return [way for _, way in knobs]


def try_hall(seed):
    """Also tries ratings that make a tie, and ones that only just do for a click, or don't."""
    rng = random.Random(seed)
    hall = rng.choice([whole_meter_hall(rng), millimeter_hall(rng), seated_hall(seed)])
    options = rng.choice([[], ["--one-current"]]) + rng.choice([[], ["--all-seats"]])
    clicks = rng.choice([1, 2, 10, 20, 20, 1000, rng.randint(1, 1000)])
    ways = run_and_check(hall, options, clicks)
    if not ways:
        return ways

    report = run_program(hall, *options).stdout
    printed = max(re.findall(CURRENT, report, re.M), key=float)
    lower = rng.choice([2, 12, 62])  # With these, the rating has few digits.
    step = Fraction(printed) / (lower + Fraction(1, 2))
    ways += run_and_check(hall, options, lower + 3, amps=float(step * (lower + 3)))

    currents = click_currents({**hall["amplifier"], "clicks": clicks})
    volts = currents[nearest_clicks(currents, printed)[0]] * ohms_of(hall, report)
    for share in (1.000001, 0.999999):
        ways += run_and_check(hall, options, clicks, volts=min(volts * share, 1000))
    return ways


if __name__ == "__main__":
    with multiprocessing.Pool(4) as pool:
        counts = collections.Counter(sum(pool.map(try_hall, range(600)), []))
    for way, fewest in FEWEST_LINES.items():
        assert counts[way] >= fewest, f"too few were decided by: {way}, in {counts}"
