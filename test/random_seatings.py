#!/usr/bin/env python3
"""Checks the built program's reports on random halls with seatings, as random_halls.py does."""
import json
import math
import multiprocessing
import re
from decimal import Decimal

from halls import seated_hall
from model import assess_seatings, layouts, seats_in
from random_halls import (check_advice, check_path, check_seats, check_turned_down,
                          check_usual_report, current_text, drivable, most_even_of, rounding_of)
from reports import NO_CIRCUIT, NO_DRIVE, SHAPES, counts_text, run_program, spread_text, wire_of

# With and without --one-current, this many halls have to reach each outcome.
FEWEST_HALLS = {
    "Most even layout: perimeter": 20,
    "Most even layout: figure-eight": 20,
    "A larger amplifier": 20,
    "Turned down": 10,
    "Reduced": 10,
    NO_DRIVE: 10,
}


def currents_of(wiring, amplifier):
    return [current_text(decider, amplifier, drive).removesuffix(" A")
            for decider, drive in zip(wiring.deciders, wiring.drive_for(amplifier))]


def is_voltage_of(drive, amplifier, text):
    volts = float(text)
    return volts <= amplifier["volts"] and abs(volts - drive.volts) <= rounding_of(volts)


def check_layout(hall, report, most_even, one_current):
    amplifier = hall["amplifier"]
    top, *blocks = report.split("\n\nThe best of each shape")[0].split("\n\nSeating: ")
    heading, _ = top.split("\n\n")
    runs, _ = wire_of(report)
    check_path(hall, runs)

    wiring = assess_seatings(hall, runs, one_current)
    assert wiring.unevenness() == most_even.unevenness(), "a more even layout could be driven"
    drives, verdicts = wiring.drive_for(amplifier), sum(wiring.verdicts(), [])
    turns = drives[0].turns
    counts = counts_text(verdicts)
    wire = re.fullmatch(rf".*\n  Turns  {turns}\n  Wire   (\S+) m .*\n  Seats  {counts} in all",
                        heading)[1]
    needed = round(turns * sum(math.dist(a, b) for a, b in runs) + 2000 * hall["wire"]["lead"])
    assert needed <= 1000 * Decimal(wire) < needed + 100

    for seating, seats, own, drive, amps, block in zip(
            hall["seatings"], seats_in(hall), wiring.seatings, drives,
            currents_of(wiring, amplifier), blocks, strict=True):
        reduced = f"  Reduced  by {drive.steps / 10} dB to suit the amplifier\n" * (drive.steps > 0)
        volts = re.match(rf"{seating['name']}\n  Current  {amps} A .*\n{reduced}"
                         rf"  Voltage  (\S+) .*\n"
                         rf"  Seats .*\n  Spread   {spread_text(own)} from", block)[1]
        assert is_voltage_of(drive, amplifier, volts)
        check_seats({**hall, "seats": seats}, runs, float(amps), turns, block)
        if not one_current:
            assert f" {own.good} good," in block, "another current would serve more seats"


def check_comparison(hall, report, shape, wirings, one_current):
    row = re.split(r"  +", re.search(rf"^  {shape}  +(.*)", report, re.M)[1])
    accepted, amplifier = drivable(hall, wirings), hall["amplifier"]
    assert row[:2] == [str(len(wirings)), str(len(wirings) - len(accepted))]
    best = most_even_of(accepted)
    assert row[2:4] == ([str(best.good), spread_text(best)] if best else [])

    def is_row_of(wiring):
        shown = 1 if one_current else len(hall["seatings"])
        drives, voltages = wiring.drive_for(amplifier)[:shown], row[6][:-2].split(" / ")
        currents = " / ".join(currents_of(wiring, amplifier)[:shown])
        return (row[4:6] == [str(drives[0].turns), f"{currents} A"]
                and all(is_voltage_of(drive, amplifier, volts)
                        for drive, volts in zip(drives, voltages, strict=True)))

    if best:
        assert any(is_row_of(each) for each in accepted if each.unevenness() == best.unevenness())


def check(hall, report, by_shape, one_current):
    wirings = sum(by_shape.values(), [])
    if not wirings:
        assert report == f"{NO_CIRCUIT}\n"
        return

    if ours := most_even_of(drivable(hall, wirings)):
        check_layout(hall, report, ours, one_current)
    else:
        assert report.startswith(NO_DRIVE)
    for shape in SHAPES:
        check_comparison(hall, report, shape, by_shape[shape], one_current)
    check_turned_down(hall, report, by_shape, ours)
    check_advice(report, wirings, ours)


def run_and_check(hall, by_shape, one_current):
    options = ["--one-current"] * one_current
    run = run_program(hall, "--all-seats", *options)
    try:
        assert run.returncode == (1 if run.stdout.startswith("No layout") else 0)
        check(hall, run.stdout, by_shape, one_current)
        usual = run_program(hall, *options).stdout
        for parts in zip(usual.split("Seating: "), run.stdout.split("Seating: "), strict=True):
            check_usual_report(*(part.rstrip("\n") for part in parts))
    except Exception:
        print(f"{options} {json.dumps(hall)}\n{run.stdout}{run.stderr}")
        raise
    return run.stdout


def try_hall(hall, one_current):
    """Checks the hall's report, and returns it. Also tries ratings that only just do, or don't."""
    by_shape = {shape: [] for shape in SHAPES}
    for shape, runs in layouts(hall):
        by_shape[shape].append(assess_seatings(hall, runs, one_current))

    if ours := most_even_of(drivable(hall, sum(by_shape.values(), []))):
        turns = ours.drive_for(hall["amplifier"])[0].turns
        need = max((each.drive(each.allowed_steps[-1], turns) for each in ours.deciders),
                   key=lambda drive: drive.amps)
        enough, short = 1.000001, 0.999999
        for of_amps, of_volts in ((enough, enough), (short, enough), (enough, short)):
            amplifier = {"amps": need.amps * of_amps, "volts": need.volts * of_volts}
            run_and_check({**hall, "amplifier": amplifier}, by_shape, one_current)
    return run_and_check(hall, by_shape, one_current)


if __name__ == "__main__":
    for one_current in (False, True):
        with multiprocessing.Pool(4) as pool:
            reports = pool.starmap(try_hall, [(seated_hall(seed), one_current)
                                              for seed in range(150)])
        for outcome, fewest in FEWEST_HALLS.items():
            assert sum(outcome in report for report in reports) >= fewest, f"too few got: {outcome}"
