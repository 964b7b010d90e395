#!/usr/bin/env python3
"""Gives the amplifiers of random halls a knob, and checks what that adds to their reports."""
import collections
import json
import multiprocessing
import random
import re
from fractions import Fraction

from halls import millimeter_hall, seated_hall, whole_meter_hall
from model import click_currents, field, impedances, level_of, nearest_clicks, verdict_of
from reports import (blocks_of, counts_text, level_text, place_text, run_program, seat_rows,
                     table_text, wire_of)

NO_CLICK = "none: even the lowest click needs too much voltage"
CURRENT = r"^  Current  (\S+) A"

# This many Knob lines have to be decided in each way, and this many seats have to change in each
# way at a click, or the checks would show little.
FEWEST_WAYS = {
    "nearest": 500,
    "tie": 50,
    "too much voltage": 100,
    "none": 50,
    "good to weak": 100,
    "good to too strong": 100,
    "weak to good": 20,
    "too strong to good": 20,
}


def ohms_of(hall, report):
    runs, turns = wire_of(report)
    return impedances(hall, runs)[turns]


def levels_at(amps, seats, report):
    runs, turns = wire_of(report)
    return [level_of(field(runs, seat) * float(amps) * turns) for seat in seats]


def expected_click(amplifier, printed, ohms):
    """The click, if there's one, and how that was decided."""
    currents = click_currents(amplifier)
    fitting = {click: amps for click, amps in currents.items() if amps * ohms <= amplifier["volts"]}
    if not fitting:
        return None, "none"

    click, *tied = nearest_clicks(fitting, printed)
    return click, ("too much voltage" if click != nearest_clicks(currents, printed)[0]
                   else "tie" if tied else "nearest")


def expected_block(hall, seats, block, report):
    """What a block of the report without `clicks` should become, and how that was decided."""
    amplifier, printed = hall["amplifier"], re.search(CURRENT, block, re.M)[1]
    click, way = expected_click(amplifier, printed, ohms_of(hall, report))
    if not click:
        return block.replace("  Voltage  ", f"  Knob     {NO_CLICK}\n  Voltage  "), [way]

    levels = levels_at(click_currents(amplifier)[click], seats, report)
    verdicts = [verdict_of(level) for level in levels_at(printed, seats, report)]
    changes = sorted(((level, seat, before) for level, seat, before in zip(levels, seats, verdicts)
                      if verdict_of(level) != before), key=lambda change: change[0])
    lines = f"  Knob     click {click} of {amplifier['clicks']}\n"
    if changes:
        lines += f"  Warning  at that click: {counts_text([verdict_of(each) for each in levels])}\n"
        rows = [[seat["name"], place_text(seat), level_text(level), verdict_of(level)]
                for level, seat, _ in changes]
        block += f"Seats that change at click {click}, against the standard 400 mA/m:\n"
        block += f"{table_text(rows)}\n"
    return (block.replace("  Voltage  ", f"{lines}  Voltage  "),
            [way, *(f"{before} to {verdict_of(level)}" for level, _, before in changes)])


def check_weak_seats(hall, report):
    """Whoever sets the knob as it says has been told of every seat that's then weak."""
    for seats, block in blocks_of(hall, report):
        if knob := re.search(r"^  Knob     click (\d+)", block, re.M):
            levels = levels_at(click_currents(hall["amplifier"])[int(knob[1])], seats, report)
            listed = {name for name, *_, verdict in seat_rows(block) if verdict == "weak"}
            assert listed >= {seat["name"] for seat, level in zip(seats, levels) if level < -30}


def run_and_check(hall, options, clicks, **ratings):
    """Returns how each Knob line was decided, and how seats changed at its click."""
    amplifier = {**hall["amplifier"], **ratings}
    plain = run_program({**hall, "amplifier": amplifier}, *options)
    hall = {**hall, "amplifier": {**amplifier, "clicks": clicks}}
    run = run_program(hall, *options)
    expected, ways = plain.stdout, []
    for seats, block in blocks_of(hall, plain.stdout):
        with_knob, its_ways = expected_block(hall, seats, block, plain.stdout)
        expected = expected.replace(block, with_knob)
        ways += its_ways
    try:
        check_weak_seats(hall, run.stdout)
        assert plain.returncode == (0 if ways else 1)
        assert (run.stdout, run.stderr) == (expected, "")
        assert run.returncode == (0 if ways and "none" not in ways else 1)
        if "--one-current" in options:
            assert len(set(re.findall(r"^  Knob .*", run.stdout, re.M))) <= 1
    except Exception:
        print(f"{options} {json.dumps(hall)}\n{run.stdout}{run.stderr}")
        raise
    return ways


def try_hall(seed):
    """Also tries ratings that make a tie, and ones that only just do for a click, or don't."""
    rng = random.Random(seed)
    hall = rng.choice([whole_meter_hall(rng), millimeter_hall(rng), seated_hall(seed)])
    options = rng.choice([[], ["--one-current"]]) + rng.choice([[], ["--all-seats"]])
    clicks = rng.choice([1, 2, 10, 20, 20, 1000, rng.randint(1, 1000)])
    ways = run_and_check(hall, options, clicks)
    if not ways:
        return ways

    report = run_program(hall, *options).stdout
    printed = max(re.findall(CURRENT, report, re.M), key=float)
    lower = rng.choice([2, 12, 62])  # With these, the rating has few digits.
    step = Fraction(printed) / (lower + Fraction(1, 2))
    ways += run_and_check(hall, options, lower + 3, amps=float(step * (lower + 3)))

    currents = click_currents({**hall["amplifier"], "clicks": clicks})
    volts = currents[nearest_clicks(currents, printed)[0]] * ohms_of(hall, report)
    for share in (1.000001, 0.999999):
        ways += run_and_check(hall, options, clicks, volts=min(volts * share, 1000))
    return ways


if __name__ == "__main__":
    with multiprocessing.Pool(4) as pool:
        counts = collections.Counter(sum(pool.map(try_hall, range(600)), []))
    for way, fewest in FEWEST_WAYS.items():
        assert counts[way] >= fewest, f"too few were: {way}, in {counts}"
