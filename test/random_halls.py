#!/usr/bin/env python3
"""Reads the built program's reports on random halls as an installer would, and checks them."""
import json
import math
import multiprocessing
import os
import random
import re
import subprocess
from decimal import Decimal

from model import (assess, field, impedances, in_meters, in_millimeters, is_permitted, layouts,
                   level_of, seats_in, verdict_of)

SHAPES = ("perimeter", "figure-eight")
NO_CIRCUIT = "No layout: the routes make no closed circuit that avoids the forbidden areas."
NO_DRIVE = "No layout: the amplifier can't drive any of those that were compared."
TOO_CLOSE = "  The wire passes closer to # than the map can show. Follow the listed points."

# Each kind of hall has to reach each outcome this often, or the checks would show little.
FEWEST_HALLS = {
    "Most even layout: perimeter": 30,
    "Most even layout: figure-eight": 30,
    "A larger amplifier": 30,
    "Turned down": 30,
    "Reduced": 10,
    NO_DRIVE: 30,
    NO_CIRCUIT: 10,
}


def whole_meter_hall(rng):
    width, length = rng.randint(6, 30), rng.randint(6, 20)
    xs = {0, width, *rng.sample(range(width), 2)}
    ys = {0, length, *rng.sample(range(length), 2)}
    routes = [[[x, rng.choice([0, 0, *ys - {length}])], [x, length]] for x in xs]
    routes += [[[width, y], [rng.choice([0, 0, *xs - {width}]), y]] for y in ys]
    corners = [(rng.randrange(width), rng.randrange(length)) for _ in range(rng.randint(0, 3))]
    places = {(rng.randint(0, 10 * width) / 10, rng.randint(0, 10 * length) / 10)
              for _ in range(rng.randint(1, 40))}
    return {
        "room": {"width": width, "length": length},
        "amplifier": {"amps": rng.choice([1, 3, 8]), "volts": rng.choice([4, 12, 40])},
        "wire": {"mm2": rng.choice([0.75, 2.5]), "max_turns": 4, "lead": rng.choice([0, 15])},
        "routes": routes,
        "forbidden": [{"from": [x, y], "to": [x + 1, y + 1]} for x, y in corners],
        "seats": [{"name": f"s{index}", "at": at, "height": rng.choice([1.2, 1.7])}
                  for index, at in enumerate(sorted(places))],
    }


def pieces(rng, end):
    """Covers 0 to `end`, or nearly, with stretches that touch, overlap or miss by a millimeter."""
    cut = rng.randint(600, end - 600)
    start, gap = rng.choice([0] * 11 + [1]), rng.choice([0, 0, 0, 0, -1, -500, -500, 1])
    return [[start, cut], [end, cut + gap]]


def near(rng, lines):
    """A stretch that begins on one of the lines, or a millimeter to either side of it."""
    edge = rng.choice(lines) + rng.choice([-1, 0, 1])
    return [min(max(at, 0), lines[-1]) for at in (edge, edge + rng.choice([-900, 0, 900]))]


def millimeter_hall(rng):
    """Nothing in it is a round number, and a millimeter often decides where the wire may go."""
    width, length = rng.randint(3000, 30_000), rng.randint(3000, 20_000)
    xs, ys = (sorted({0, side, *rng.sample(range(side), 2)}) for side in (width, length))
    routes = [[in_meters(x, y) for y in piece] for x in xs for piece in pieces(rng, length)]
    routes += [[in_meters(x, y) for x in piece] for y in ys for piece in pieces(rng, width)]
    rng.shuffle(routes)
    areas = [zip(near(rng, xs), near(rng, ys)) for _ in range(rng.choice([0, 1, 2, 3, 12]))]
    places = {(rng.randint(0, width), rng.randint(0, length)) for _ in range(rng.randint(1, 40))}
    amps, volts, max_turns = rng.choice([(9, 12, 1), (4, 30, 10), (4, 30, 10), (0.05, 1000, 300)])
    return {
        "room": {"width": width / 1000, "length": length / 1000},
        "amplifier": {"amps": round(amps * rng.uniform(0.1, 1), 4),
                      "volts": round(volts * rng.uniform(0.1, 1), 3)},
        "wire": {"mm2": rng.choice([0.5, 1.31, 4]), "max_turns": max_turns,
                 "lead": rng.choice([0, rng.randint(1, 80_000) / 1000])},
        "routes": routes,
        "forbidden": [{"from": in_meters(*a), "to": in_meters(*b)} for a, b in areas],
        "seats": [{"name": f"s{index}", "at": in_meters(*at),
                   "height": rng.randint(900, 1900) / 1000}
                  for index, at in enumerate(sorted(places))],
    }


def rounding_of(figure):
    """How far out a printed current or voltage may be: 0.005, or half a percent if less."""
    return 0.005 * min(figure / 0.995, 1)


def current_text(design, amplifier, drive):
    """The nearest figure, with the fewest places that keep the ratings and each seat's verdict."""
    turns, amps, volts = drive.turns, drive.amps, drive.volts
    for places in range(2, 20):
        shown = round(amps, places)
        if (abs(shown - amps) <= 0.005 * amps
                and shown <= amplifier["amps"] and volts * shown / amps <= amplifier["volts"]
                and design.verdicts(shown * turns) == design.verdicts(amps * turns)):
            return f"{shown:.{places}f} A"


def level_text(level):
    return "no signal" if level < -600 else f"{level / 10:+} dB" if level else "0.0 dB"


def counts_text(verdicts):
    return ", ".join(f"{verdicts.count(name)} {name}" for name in ("weak", "good", "too strong"))


def place_text(seat):
    return "({:g}, {:g})".format(*seat["at"])


def table_text(rows):
    widths = [max(map(len, column)) for column in zip(*rows)]
    return "".join(f"  {'  '.join(map(str.ljust, row, widths)).rstrip()}\n" for row in rows)


def check_path(hall, runs):
    assert runs[0][0] == runs[-1][1], "the circuit isn't closed"
    for a, b in runs:
        assert (a[0] == b[0]) != (a[1] == b[1]) and is_permitted(hall, a, b), (a, b)


def seat_rows(report):
    """Each listed seat's name, x, y, level and verdict."""
    return re.findall(r"^  (s\d+) +\((\S+), (\S+)\) +(no signal|\S+ dB) +(.*)$", report, re.M)


def check_forbidden(hall, runs, rows, notes):
    """Only a seat hides a forbidden area, and there's a note if the wire shares a cell with one."""
    size = math.ceil(max(in_millimeters(*hall["room"].values())) / 72)

    def cells_between(*corners):
        xs = [(2 * x + size) // (2 * size) for x, _ in corners]
        ys = [(y + size) // (2 * size) for _, y in corners]
        return {(x, y) for x in range(min(xs), max(xs) + 1) for y in range(min(ys), max(ys) + 1)}

    forbidden = {cell for area in hall["forbidden"]
                 for cell in cells_between(*(in_millimeters(*area[end]) for end in ("from", "to")))}
    seats = {cell for seat in hall["seats"] for cell in cells_between(in_millimeters(*seat["at"]))}
    marked = {(x, y) for y, row in enumerate(rows) for x, mark in enumerate(row) if mark == "#"}
    assert marked == forbidden - seats
    assert notes == [TOO_CLOSE] * any(forbidden & cells_between(*run) for run in runs)


def check_map(hall, runs, verdicts, report):
    """There's a W within a cell of each weak seat, and nowhere else."""
    [drawing] = [part for part in report.split("\n\n") if part.startswith("Map of")]
    picture, key = drawing.split("  W weak   o good")
    rows = [line[2:] for line in reversed(picture.splitlines()[1:])]
    check_forbidden(hall, runs, rows, key.splitlines()[1:])
    marks = [(x, y) for y, row in enumerate(rows) for x, mark in enumerate(row) if mark == "W"]
    cell = math.ceil(max(in_millimeters(*hall["room"].values())) / 72) / 1000
    weak = [(seat["at"][0] / cell, seat["at"][1] / (2 * cell))
            for seat, verdict in zip(hall["seats"], verdicts) if verdict == "weak"]
    assert all(any(math.dist(seat, mark) < 1 for mark in marks) for seat in weak)
    assert all(any(math.dist(seat, mark) < 1 for seat in weak) for mark in marks)


def check_usual_report(report, with_all_seats):
    """It differs only in listing just the seats that aren't good, with the weakest first."""
    rows = seat_rows(report)
    assert sorted(rows) == sorted(row for row in seat_rows(with_all_seats) if row[-1] != "good")
    levels = [-math.inf if level == "no signal" else float(level[:-3]) for *_, level, _ in rows]
    assert levels == sorted(levels)
    usual, full = ([part for part in text.split("\n\n") if not seat_rows(part)]
                   for text in (report, with_all_seats))
    assert usual == full


def check_seats(hall, runs, amps, turns, report):
    rows = seat_rows(report)
    listed = [(name, (float(x), float(y))) for name, x, y, _, _ in rows]
    assert listed == [(seat["name"], tuple(seat["at"])) for seat in hall["seats"]]

    for seat, (*_, printed, verdict) in zip(hall["seats"], rows):
        level = level_of(field(runs, seat) * amps * turns)
        assert (printed, verdict) == (level_text(level), verdict_of(level)), seat

    verdicts = [verdict for *_, verdict in rows]
    assert f"Seats    {counts_text(verdicts)}\n" in report
    check_map(hall, runs, verdicts, report)


def check_layout(hall, report, most_even):
    turns, amps, volts, wire = (re.search(rf"^  {name} +(\S+)", report, re.M)[1]
                                for name in ("Turns", "Current", "Voltage", "Wire"))
    turns, amps, volts = int(turns), float(amps), float(volts)
    directions = report.split("\n\n")[1]
    points = [in_millimeters(*point) for point in re.findall(r"\((\S+), (\S+)\)", directions)]
    runs = list(zip(points, points[1:]))
    check_path(hall, runs)
    check_seats(hall, runs, amps, turns, report)
    assert 1 <= turns <= hall["wire"]["max_turns"]
    assert amps <= hall["amplifier"]["amps"] and volts <= hall["amplifier"]["volts"]
    needed = round(turns * sum(math.dist(a, b) for a, b in runs) + 2000 * hall["wire"]["lead"])
    assert needed <= 1000 * Decimal(wire) < needed + 100
    assert volts > amps * 0.01724e-3 * needed / hall["wire"]["mm2"], "less than Ohm's law needs"

    # The printed current needs the printed voltage, to within the rounding of each.
    ohms = impedances(hall, runs)[turns]
    assert abs(volts - amps * ohms) <= rounding_of(volts) + rounding_of(amps) * ohms
    assert amps * ohms <= hall["amplifier"]["volts"], "the printed current needs too much voltage"

    design = assess(hall, runs)
    assert design.unevenness() == most_even.unevenness(), "a more even layout could be driven"
    drive = design.drive_for(hall["amplifier"])
    assert turns == drive.turns
    reduced = [f"  Reduced  by {drive.steps / 10} dB to suit the amplifier"] if drive.steps else []
    assert re.findall(r".*Reduced.*", report) == reduced
    assert f"Current  {current_text(design, hall['amplifier'], drive)} (" in report
    assert f"Spread   {spread_text(design)} from" in report
    for printed, exact in zip((amps, volts), (drive.amps, drive.volts)):
        assert abs(printed - exact) <= rounding_of(printed)


def spread_text(design):
    return "over 60 dB" if design.spread > 600 else f"{design.spread / 10} dB"


def most_even_of(designs):
    return min(filter(None, designs), key=lambda design: design.unevenness(), default=None)


def drivable(hall, designs):
    return [design for design in designs if design and design.drive_for(hall["amplifier"])]


def is_row_of(design, amplifier, turns, current, voltage):
    drive, volts = design.drive_for(amplifier), float(voltage.split()[0])
    return ((int(turns), current) == (drive.turns, current_text(design, amplifier, drive))
            and abs(volts - drive.volts) <= rounding_of(volts))


def check_comparison(hall, report, shape, designs):
    row = re.split(r"  +", re.search(rf"^  {shape}  +(.*)", report, re.M)[1])
    accepted = drivable(hall, designs)
    assert row[:2] == [str(len(designs)), str(len(designs) - len(accepted))]
    best = most_even_of(accepted)
    assert row[2:4] == ([str(best.good), spread_text(best)] if best else [])
    for printed, rating in zip(row[5:7], ("amps", "volts")):
        assert float(printed.split()[0]) <= hall["amplifier"][rating]
    if best:
        assert any(is_row_of(design, hall["amplifier"], *row[4:7])
                   for design in accepted if design.unevenness() == best.unevenness())


def check_advice(report, designs, ours):
    """A larger amplifier is suggested just if it would help, and is sized for the full current."""
    advice = re.search(r"With (\d+) turns?, it needs (\S+) A and (\S+) V", report)
    ideal = most_even_of(designs)
    assert bool(advice) == bool(ideal and (not ours or ideal.unevenness() < ours.unevenness()))
    if advice:
        turns, amps, volts = int(advice[1]), float(advice[2]), float(advice[3])
        needs = [design.drive(0, turns) for design in designs
                 if design and design.unevenness() == ideal.unevenness()]
        assert any(1 <= amps / need.amps <= 1.005 and 1 <= volts / need.volts <= 1.005
                   for need in needs)


def turned_down_text(hall, shape, verdicts):
    seatings = ([([each["name"]], seats) for each, seats in zip(hall["seatings"], seats_in(hall))]
                if "seatings" in hall else [([], hall["seats"])])
    rows = [[*name, seat["name"], place_text(seat), verdict]
            for (name, seats), its_verdicts in zip(seatings, verdicts, strict=True)
            for seat, verdict in zip(seats, its_verdicts, strict=True) if verdict != "good"]
    good = sum(verdicts, []).count("good")
    return (f"Turned down, this amplifier could drive a {shape} with {good} good "
            f"seat{'s' * (good != 1)}, giving up:\n{table_text(rows)}")


def check_turned_down(hall, report, by_shape, ours):
    """If our amplifier could serve more seats with a rejected layout, we hear of the best."""
    amplifier = hall["amplifier"]
    offers = [(*design.turned_down(amplifier), shape) for shape in SHAPES
              for design in by_shape[shape] if design and not design.drive_for(amplifier)]
    best = min((rank for rank, _, _ in offers), default=None)
    if best and -best[0] > (ours.good if ours else 0):
        assert any(f"\n\n{turned_down_text(hall, shape, verdicts)}\nA larger amplifier" in report
                   for rank, verdicts, shape in offers if rank == best)
    else:
        assert "Turned down" not in report


def check_leaving_out(hall, report):
    """Without the seats that would be given up, a run gets a layout that serves all the rest."""
    if "Turned down" in report:
        given_up = re.findall(r"^  (s\d+) ", report.split("Turned down")[1], re.M)
        rest = [seat for seat in hall["seats"] if seat["name"] not in given_up]
        assert f" 0 weak, {len(rest)} good, 0 too" in run_program({**hall, "seats": rest}).stdout


def check(hall, report, by_shape):
    designs = sum(by_shape.values(), [])
    if not designs:
        assert report == f"{NO_CIRCUIT}\n"
        return

    ours = most_even_of(drivable(hall, designs))
    if ours:
        assert report.startswith("Most even layout"), "the amplifier can drive a layout"
        check_layout(hall, report, ours)
    else:
        assert report.startswith(NO_DRIVE)
    for shape in SHAPES:
        check_comparison(hall, report, shape, by_shape[shape])
    check_turned_down(hall, report, by_shape, ours)
    check_advice(report, designs, ours)


def run_program(hall, *options):
    return subprocess.run([os.environ["PROGRAM"], *options], input=json.dumps(hall),
                          capture_output=True, text=True)


def run_and_check(hall, by_shape):
    run = run_program(hall, "--all-seats")
    try:
        assert run.returncode == (1 if run.stdout.startswith("No layout") else 0)
        check(hall, run.stdout, by_shape)
        check_usual_report(run_program(hall).stdout, run.stdout)
        check_leaving_out(hall, run.stdout)
    except Exception:
        print(f"{json.dumps(hall)}\n{run.stdout}{run.stderr}")
        raise
    return run.stdout


def try_hall(hall):
    """Checks the hall's report, and returns it. Also tries ratings that only just do, or don't."""
    by_shape = {shape: [] for shape in SHAPES}
    for shape, runs in layouts(hall):
        by_shape[shape].append(assess(hall, runs))

    if ours := most_even_of(drivable(hall, sum(by_shape.values(), []))):
        drive = ours.drive_for(hall["amplifier"])
        lowest = ours.drive(ours.allowed_steps[-1], drive.turns)
        enough, short = 1.000001, 0.999999
        for need in (drive, lowest):
            for of_amps, of_volts in ((enough, enough), (short, enough), (enough, short)):
                amplifier = {"amps": need.amps * of_amps, "volts": need.volts * of_volts}
                run_and_check({**hall, "amplifier": amplifier}, by_shape)
    return run_and_check(hall, by_shape)


if __name__ == "__main__":
    for random_hall in (whole_meter_hall, millimeter_hall):
        with multiprocessing.Pool(4) as pool:
            reports = pool.map(try_hall, [random_hall(random.Random(seed)) for seed in range(300)])
        for outcome, fewest in FEWEST_HALLS.items():
            assert sum(outcome in report for report in reports) >= fewest, f"too few got: {outcome}"
