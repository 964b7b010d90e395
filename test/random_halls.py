#!/usr/bin/env python3
"""Reads the built program's reports on random halls as an installer would, and checks them."""
import json
import math
import multiprocessing
import random
import re
from decimal import Decimal

from halls import millimeter_hall, whole_meter_hall
from model import (assess, field, impedances, in_millimeters, is_permitted, layouts, level_of,
                   seats_in, verdict_of)
from reports import (NO_CIRCUIT, NO_DRIVE, SHAPES, TOO_CLOSE, counts_text, figure, level_text,
                     place_text, run_program, seat_rows, spread_text, table_text, wire_of)

# Each kind of hall has to reach each outcome this often, or the checks would show little.
FEWEST_HALLS = {
    "Most even layout: perimeter": 30,
    "Most even layout: figure-eight": 30,
    "A larger amplifier": 30,
    "Turned down": 30,
    "Reduced": 10,
    NO_DRIVE: 30,
    NO_CIRCUIT: 10,
}


def rounding_of(figure):
    """How far out a printed current or voltage may be: 0.005, or half a percent if less."""
    return 0.005 * min(figure / 0.995, 1)


def current_text(design, amplifier, drive):
    """The nearest figure, with the fewest places that keep the ratings and each seat's verdict."""
    turns, amps, volts = drive.turns, drive.amps, drive.volts
    for places in range(2, 20):
        shown = round(amps, places)
        if (abs(shown - amps) <= 0.005 * amps
                and shown <= amplifier["amps"] and volts * shown / amps <= amplifier["volts"]
                and design.verdicts(shown * turns) == design.verdicts(amps * turns)):
            return f"{shown:.{places}f} A"


def check_path(hall, runs):
    assert runs[0][0] == runs[-1][1], "the circuit isn't closed"
    for a, b in runs:
        assert (a[0] == b[0]) != (a[1] == b[1]) and is_permitted(hall, a, b), (a, b)


def check_forbidden(hall, runs, rows, notes):
    """Only a seat hides a forbidden area, and there's a note if the wire shares a cell with one."""
    size = math.ceil(max(in_millimeters(*hall["room"].values())) / 72)

    def cells_between(*corners):
        xs = [(2 * x + size) // (2 * size) for x, _ in corners]
        ys = [(y + size) // (2 * size) for _, y in corners]
        return {(x, y) for x in range(min(xs), max(xs) + 1) for y in range(min(ys), max(ys) + 1)}

    forbidden = {cell for area in hall["forbidden"]
                 for cell in cells_between(*(in_millimeters(*area[end]) for end in ("from", "to")))}
    seats = {cell for seat in hall["seats"] for cell in cells_between(in_millimeters(*seat["at"]))}
    marked = {(x, y) for y, row in enumerate(rows) for x, mark in enumerate(row) if mark == "#"}
    assert marked == forbidden - seats
    assert notes == [TOO_CLOSE] * any(forbidden & cells_between(*run) for run in runs)


def check_map(hall, runs, verdicts, report):
    """There's a W within a cell of each weak seat, and nowhere else."""
    [drawing] = [part for part in report.split("\n\n") if part.startswith("Map of")]
    picture, key = drawing.split("  W weak   o good")
    rows = [line[2:] for line in reversed(picture.splitlines()[1:])]
    check_forbidden(hall, runs, rows, key.splitlines()[1:])
    marks = [(x, y) for y, row in enumerate(rows) for x, mark in enumerate(row) if mark == "W"]
    cell = math.ceil(max(in_millimeters(*hall["room"].values())) / 72) / 1000
    weak = [(seat["at"][0] / cell, seat["at"][1] / (2 * cell))
            for seat, verdict in zip(hall["seats"], verdicts) if verdict == "weak"]
    assert all(any(math.dist(seat, mark) < 1 for mark in marks) for seat in weak)
    assert all(any(math.dist(seat, mark) < 1 for seat in weak) for mark in marks)


def check_usual_report(report, with_all_seats):
    """It differs only in listing just the seats that aren't good, with the weakest first."""
    rows = seat_rows(report)
    assert sorted(rows) == sorted(row for row in seat_rows(with_all_seats) if row[-1] != "good")
    levels = [-math.inf if level == "no signal" else float(level[:-3]) for *_, level, _ in rows]
    assert levels == sorted(levels)
    usual, full = ([part for part in text.split("\n\n") if not seat_rows(part)]
                   for text in (report, with_all_seats))
    assert usual == full


def check_seats(hall, runs, amps, turns, report):
    rows = seat_rows(report)
    listed = [(name, (float(x), float(y))) for name, x, y, _, _ in rows]
    assert listed == [(seat["name"], tuple(seat["at"])) for seat in hall["seats"]]

    for seat, (*_, printed, verdict) in zip(hall["seats"], rows):
        level = level_of(field(runs, seat) * amps * turns)
        assert (printed, verdict) == (level_text(level), verdict_of(level)), seat

    verdicts = [verdict for *_, verdict in rows]
    assert f"Seats    {counts_text(verdicts)}\n" in report
    check_map(hall, runs, verdicts, report)


def check_layout(hall, report, most_even):
    runs, turns = wire_of(report)
    amps, volts = float(figure("Current", report)), float(figure("Voltage", report))
    wire = figure("Wire", report)
    check_path(hall, runs)
    check_seats(hall, runs, amps, turns, report)
    assert 1 <= turns <= hall["wire"]["max_turns"]
    assert amps <= hall["amplifier"]["amps"] and volts <= hall["amplifier"]["volts"]
    needed = round(turns * sum(math.dist(a, b) for a, b in runs) + 2000 * hall["wire"]["lead"])
    assert needed <= 1000 * Decimal(wire) < needed + 100
    assert volts > amps * 0.01724e-3 * needed / hall["wire"]["mm2"], "less than Ohm's law needs"

    # The printed current needs the printed voltage, to within the rounding of each.
    ohms = impedances(hall, runs)[turns]
    assert abs(volts - amps * ohms) <= rounding_of(volts) + rounding_of(amps) * ohms
    assert amps * ohms <= hall["amplifier"]["volts"], "the printed current needs too much voltage"

    design = assess(hall, runs)
    assert design.unevenness() == most_even.unevenness(), "a more even layout could be driven"
    drive = design.drive_for(hall["amplifier"])
    assert turns == drive.turns
    reduced = [f"  Reduced  by {drive.steps / 10} dB to suit the amplifier"] if drive.steps else []
    assert re.findall(r".*Reduced.*", report) == reduced
    assert f"Current  {current_text(design, hall['amplifier'], drive)} (" in report
    assert f"Spread   {spread_text(design)} from" in report
    for printed, exact in zip((amps, volts), (drive.amps, drive.volts)):
        assert abs(printed - exact) <= rounding_of(printed)


def most_even_of(designs):
    return min(filter(None, designs), key=lambda design: design.unevenness(), default=None)


def drivable(hall, designs):
    return [design for design in designs if design and design.drive_for(hall["amplifier"])]


def is_row_of(design, amplifier, turns, current, voltage):
    drive, volts = design.drive_for(amplifier), float(voltage.split()[0])
    return ((int(turns), current) == (drive.turns, current_text(design, amplifier, drive))
            and abs(volts - drive.volts) <= rounding_of(volts))


def check_comparison(hall, report, shape, designs):
    row = re.split(r"  +", re.search(rf"^  {shape}  +(.*)", report, re.M)[1])
    accepted = drivable(hall, designs)
    assert row[:2] == [str(len(designs)), str(len(designs) - len(accepted))]
    best = most_even_of(accepted)
    assert row[2:4] == ([str(best.good), spread_text(best)] if best else [])
    for printed, rating in zip(row[5:7], ("amps", "volts")):
        assert float(printed.split()[0]) <= hall["amplifier"][rating]
    if best:
        assert any(is_row_of(design, hall["amplifier"], *row[4:7])
                   for design in accepted if design.unevenness() == best.unevenness())


def check_advice(report, designs, ours):
    """A larger amplifier is suggested just if it would help, and is sized for the full current."""
    advice = re.search(r"With (\d+) turns?, it needs (\S+) A and (\S+) V", report)
    ideal = most_even_of(designs)
    assert bool(advice) == bool(ideal and (not ours or ideal.unevenness() < ours.unevenness()))
    if advice:
        turns, amps, volts = int(advice[1]), float(advice[2]), float(advice[3])
        needs = [design.drive(0, turns) for design in designs
                 if design and design.unevenness() == ideal.unevenness()]
        assert any(1 <= amps / need.amps <= 1.005 and 1 <= volts / need.volts <= 1.005
                   for need in needs)


def turned_down_text(hall, shape, verdicts):
    seatings = ([([each["name"]], seats) for each, seats in zip(hall["seatings"], seats_in(hall))]
                if "seatings" in hall else [([], hall["seats"])])
    rows = [[*name, seat["name"], place_text(seat), verdict]
            for (name, seats), its_verdicts in zip(seatings, verdicts, strict=True)
            for seat, verdict in zip(seats, its_verdicts, strict=True) if verdict != "good"]
    good = sum(verdicts, []).count("good")
    return (f"Turned down, this amplifier could drive a {shape} with {good} good "
            f"seat{'s' * (good != 1)}, giving up:\n{table_text(rows)}")


def check_turned_down(hall, report, by_shape, ours):
    """If our amplifier could serve more seats with a rejected layout, we hear of the best."""
    amplifier = hall["amplifier"]
    offers = [(*design.turned_down(amplifier), shape) for shape in SHAPES
              for design in by_shape[shape] if design and not design.drive_for(amplifier)]
    best = min((rank for rank, _, _ in offers), default=None)
    if best and -best[0] > (ours.good if ours else 0):
        assert any(f"\n\n{turned_down_text(hall, shape, verdicts)}\nA larger amplifier" in report
                   for rank, verdicts, shape in offers if rank == best)
    else:
        assert "Turned down" not in report


def check_leaving_out(hall, report):
    """Without the seats that would be given up, a run gets a layout that serves all the rest."""
    if "Turned down" in report:
        given_up = re.findall(r"^  (s\d+) ", report.split("Turned down")[1], re.M)
        rest = [seat for seat in hall["seats"] if seat["name"] not in given_up]
        assert f" 0 weak, {len(rest)} good, 0 too" in run_program({**hall, "seats": rest}).stdout


def check(hall, report, by_shape):
    designs = sum(by_shape.values(), [])
    if not designs:
        assert report == f"{NO_CIRCUIT}\n"
        return

    ours = most_even_of(drivable(hall, designs))
    if ours:
        assert report.startswith("Most even layout"), "the amplifier can drive a layout"
        check_layout(hall, report, ours)
    else:
        assert report.startswith(NO_DRIVE)
    for shape in SHAPES:
        check_comparison(hall, report, shape, by_shape[shape])
    check_turned_down(hall, report, by_shape, ours)
    check_advice(report, designs, ours)


def run_and_check(hall, by_shape):
    run = run_program(hall, "--all-seats")
    try:
        assert run.returncode == (1 if run.stdout.startswith("No layout") else 0)
        check(hall, run.stdout, by_shape)
        check_usual_report(run_program(hall).stdout, run.stdout)
        check_leaving_out(hall, run.stdout)
    except Exception:
        print(f"{json.dumps(hall)}\n{run.stdout}{run.stderr}")
        raise
    return run.stdout


def try_hall(hall):
    """Checks the hall's report, and returns it. Also tries ratings that only just do, or don't."""
    by_shape = {shape: [] for shape in SHAPES}
    for shape, runs in layouts(hall):
        by_shape[shape].append(assess(hall, runs))

    if ours := most_even_of(drivable(hall, sum(by_shape.values(), []))):
        drive = ours.drive_for(hall["amplifier"])
        lowest = ours.drive(ours.allowed_steps[-1], drive.turns)
        enough, short = 1.000001, 0.999999
        for need in (drive, lowest):
            for of_amps, of_volts in ((enough, enough), (short, enough), (enough, short)):
                amplifier = {"amps": need.amps * of_amps, "volts": need.volts * of_volts}
                run_and_check({**hall, "amplifier": amplifier}, by_shape)
    return run_and_check(hall, by_shape)


if __name__ == "__main__":
    for random_hall in (whole_meter_hall, millimeter_hall):
        with multiprocessing.Pool(4) as pool:
            reports = pool.map(try_hall, [random_hall(random.Random(seed)) for seed in range(300)])
        for outcome, fewest in FEWEST_HALLS.items():
            assert sum(outcome in report for report in reports) >= fewest, f"too few got: {outcome}"
