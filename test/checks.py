"""Reads the built program's reports as an installer would, and checks them against model.py.

A hall without `seatings` is checked as one seating. The checks only tell the two kinds apart where
they ask for `"seatings" in hall`.
"""
import json
import math
import multiprocessing
import re
from decimal import Decimal

from model import (assess_seatings, field, impedances, in_millimeters, is_permitted, layouts,
                   level_of, seats_in, verdict_of)
from reports import (NO_CIRCUIT, NO_DRIVE, SHAPES, TOO_CLOSE, blocks_of, counts_text, figure,
                     level_text, place_text, run_program, seat_rows, spread_text, table_text,
                     wire_of)


def rounding_of(figure):
    """How far out a printed current or voltage may be: 0.005, or half a percent if less."""
    return 0.005 * min(figure / 0.995, 1)


def current_text(design, amplifier, drive):
    """The nearest figure, with the fewest places that keep the ratings and each seat's verdict."""
    turns, amps, volts = drive.turns, drive.amps, drive.volts
    for places in range(2, 20):
        shown = round(amps, places)
        if (abs(shown - amps) <= 0.005 * amps
                and shown <= amplifier["amps"] and volts * shown / amps <= amplifier["volts"]
                and design.verdicts(shown * turns) == design.verdicts(amps * turns)):
            return f"{shown:.{places}f}"


def currents_of(wiring, amplifier):
    return [current_text(decider, amplifier, drive)
            for decider, drive in zip(wiring.deciders, wiring.drive_for(amplifier))]


def is_voltage_of(drive, amplifier, text):
    volts = float(text)
    return volts <= amplifier["volts"] and abs(volts - drive.volts) <= rounding_of(volts)


def check_path(hall, runs):
    assert runs[0][0] == runs[-1][1], "the circuit isn't closed"
    for a, b in runs:
        assert (a[0] == b[0]) != (a[1] == b[1]) and is_permitted(hall, a, b), (a, b)


def check_forbidden(hall, runs, rows, notes):
    """Only a seat hides a forbidden area, and there's a note if the wire shares a cell with one."""
    size = math.ceil(max(in_millimeters(*hall["room"].values())) / 72)

    def cells_between(*corners):
        xs = [(2 * x + size) // (2 * size) for x, _ in corners]
        ys = [(y + size) // (2 * size) for _, y in corners]
        return {(x, y) for x in range(min(xs), max(xs) + 1) for y in range(min(ys), max(ys) + 1)}

    forbidden = {cell for area in hall["forbidden"]
                 for cell in cells_between(*(in_millimeters(*area[end]) for end in ("from", "to")))}
    seats = {cell for seat in hall["seats"] for cell in cells_between(in_millimeters(*seat["at"]))}
    marked = {(x, y) for y, row in enumerate(rows) for x, mark in enumerate(row) if mark == "#"}
    assert marked == forbidden - seats
    assert notes == [TOO_CLOSE] * any(forbidden & cells_between(*run) for run in runs)


def check_map(hall, runs, verdicts, report):
    """There's a W within a cell of each weak seat, and nowhere else."""
    [drawing] = [part for part in report.split("\n\n") if part.startswith("Map of")]
    picture, key = drawing.split("  W weak   o good")
    rows = [line[2:] for line in reversed(picture.splitlines()[1:])]
    check_forbidden(hall, runs, rows, key.splitlines()[1:])
    marks = [(x, y) for y, row in enumerate(rows) for x, mark in enumerate(row) if mark == "W"]
    cell = math.ceil(max(in_millimeters(*hall["room"].values())) / 72) / 1000
    weak = [(seat["at"][0] / cell, seat["at"][1] / (2 * cell))
            for seat, verdict in zip(hall["seats"], verdicts) if verdict == "weak"]
    assert all(any(math.dist(seat, mark) < 1 for mark in marks) for seat in weak)
    assert all(any(math.dist(seat, mark) < 1 for seat in weak) for mark in marks)


def check_usual_report(hall, report, with_all_seats):
    """It differs only in listing just the seats that aren't good, with the weakest first."""
    for (_, block), (_, full_block) in zip(blocks_of(hall, report), blocks_of(hall, with_all_seats),
                                           strict=True):
        rows = seat_rows(block)
        assert sorted(rows) == sorted(row for row in seat_rows(full_block) if row[-1] != "good")
        levels = [-math.inf if level == "no signal" else float(level[:-3]) for *_, level, _ in rows]
        assert levels == sorted(levels)

    assert sorted(seat_rows(report)) == sorted(row for row in seat_rows(with_all_seats)
                                               if row[-1] != "good")
    usual, full = ([part for part in text.split("\n\n") if not seat_rows(part)]
                   for text in (report, with_all_seats))
    assert usual == full


def check_seats(hall, runs, amps, turns, report):
    rows = seat_rows(report)
    listed = [(name, (float(x), float(y))) for name, x, y, _, _ in rows]
    assert listed == [(seat["name"], tuple(seat["at"])) for seat in hall["seats"]]

    for seat, (*_, printed, verdict) in zip(hall["seats"], rows):
        level = level_of(field(runs, seat) * amps * turns)
        assert (printed, verdict) == (level_text(level), verdict_of(level)), seat

    verdicts = [verdict for *_, verdict in rows]
    assert f"Seats    {counts_text(verdicts)}\n" in report
    check_map(hall, runs, verdicts, report)


def wire_needed(hall, runs, turns):
    """In millimeters, with the lead."""
    return round(turns * sum(math.dist(a, b) for a, b in runs) + 2000 * hall["wire"]["lead"])


def check_drive(hall, runs, drive, block):
    """A seating's printed current and voltage fit the ratings, and each other."""
    amplifier, amps = hall["amplifier"], float(figure("Current", block))
    assert amps <= amplifier["amps"] and abs(amps - drive.amps) <= rounding_of(amps)
    assert is_voltage_of(drive, amplifier, figure("Voltage", block))

    volts, needed = float(figure("Voltage", block)), wire_needed(hall, runs, drive.turns)
    assert volts > amps * 0.01724e-3 * needed / hall["wire"]["mm2"], "less than Ohm's law needs"

    # The printed current needs the printed voltage, to within the rounding of each.
    ohms = impedances(hall, runs)[drive.turns]
    assert abs(volts - amps * ohms) <= rounding_of(volts) + rounding_of(amps) * ohms
    assert amps * ohms <= amplifier["volts"], "the printed current needs too much voltage"


def reduced_lines(drive):
    return [f"  Reduced  by {drive.steps / 10} dB to suit the amplifier\n"] if drive.steps else []


def check_figures(hall, wiring, report):
    """Named seatings each have a block of figures. Otherwise those are in the headline."""
    drives, currents = wiring.drive_for(hall["amplifier"]), currents_of(wiring, hall["amplifier"])
    turns = drives[0].turns
    if "seatings" in hall:
        counts = counts_text(sum(wiring.verdicts(), []))
        assert re.match(rf".*\n  Turns  {turns}\n  Wire   \S+ m .*\n  Seats  {counts} in all\n\n"
                        r"Lay .*(\n.+)+\n\nSeating: ", report)
        titles, wire = [f"Seating: {seating['name']}" for seating in hall["seatings"]], ""
    else:
        titles, wire = [rf".*\n  Turns    {turns}"], r"  Wire     \S+ m .*\n"

    for title, own, drive, amps, (_, block) in zip(titles, wiring.seatings, drives, currents,
                                                   blocks_of(hall, report), strict=True):
        assert re.match(rf"{title}\n  Current  {re.escape(amps)} A \(.*\n"
                        rf"{''.join(reduced_lines(drive))}  Voltage  .*\n{wire}"
                        rf"  Seats .*\n  Spread   {re.escape(spread_text(own))} from", block)
    assert re.findall(r".*Reduced.*\n", report) == sum(map(reduced_lines, drives), [])


def check_layout(hall, report, most_even, one_current):
    runs, turns = wire_of(report)
    check_path(hall, runs)
    assert 1 <= turns <= hall["wire"]["max_turns"]
    needed = wire_needed(hall, runs, turns)
    assert needed <= 1000 * Decimal(figure("Wire", report)) < needed + 100

    wiring = assess_seatings(hall, runs, one_current)
    assert wiring.unevenness() == most_even.unevenness(), "a more even layout could be driven"
    check_figures(hall, wiring, report)
    for own, drive, (seats, block) in zip(wiring.seatings, wiring.drive_for(hall["amplifier"]),
                                          blocks_of(hall, report), strict=True):
        check_drive(hall, runs, drive, block)
        check_seats({**hall, "seats": seats}, runs, float(figure("Current", block)), turns, block)
        if not one_current:
            assert f" {own.good} good," in block, "another current would serve more seats"


def most_even_of(wirings):
    return min(filter(None, wirings), key=lambda wiring: wiring.unevenness(), default=None)


def drivable(hall, wirings):
    return [wiring for wiring in wirings if wiring and wiring.drive_for(hall["amplifier"])]


def is_row_of(wiring, amplifier, one_current, turns, currents, voltages):
    """The table has a current and a voltage for each seating, or just one for them all."""
    shown = 1 if one_current else len(wiring.seatings)
    drives = wiring.drive_for(amplifier)[:shown]
    return (turns == str(drives[0].turns)
            and currents == f"{' / '.join(currents_of(wiring, amplifier)[:shown])} A"
            and all(is_voltage_of(drive, amplifier, volts)
                    for drive, volts in zip(drives, voltages[:-2].split(" / "), strict=True)))


def check_comparison(hall, report, shape, wirings, one_current):
    row = re.split(r"  +", re.search(rf"^  {shape}  +(.*)", report, re.M)[1])
    accepted = drivable(hall, wirings)
    assert row[:2] == [str(len(wirings)), str(len(wirings) - len(accepted))]
    best = most_even_of(accepted)
    assert row[2:4] == ([str(best.good), spread_text(best)] if best else [])
    if best:
        assert any(is_row_of(wiring, hall["amplifier"], one_current, *row[4:7])
                   for wiring in accepted if wiring.unevenness() == best.unevenness())


def check_advice(report, wirings, ours):
    """A larger amplifier is suggested just if it would help, and is sized for the full current."""
    advice = re.search(r"With (\d+) turns?, it needs (\S+) A and (\S+) V", report)
    ideal = most_even_of(wirings)
    assert bool(advice) == bool(ideal and (not ours or ideal.unevenness() < ours.unevenness()))
    if advice:
        turns, amps, volts = int(advice[1]), float(advice[2]), float(advice[3])
        needs = [wiring.drive(0, turns) for wiring in wirings
                 if wiring and wiring.unevenness() == ideal.unevenness()]
        assert any(1 <= amps / need.amps <= 1.005 and 1 <= volts / need.volts <= 1.005
                   for need in needs)


def turned_down_text(hall, shape, verdicts):
    names = [[seating["name"]] for seating in hall["seatings"]] if "seatings" in hall else [[]]
    rows = [[*name, seat["name"], place_text(seat), verdict]
            for name, seats, its_verdicts in zip(names, seats_in(hall), verdicts, strict=True)
            for seat, verdict in zip(seats, its_verdicts, strict=True) if verdict != "good"]
    good = sum(verdicts, []).count("good")
    return (f"Turned down, this amplifier could drive a {shape} with {good} good "
            f"seat{'s' * (good != 1)}, giving up:\n{table_text(rows)}")


def check_turned_down(hall, report, by_shape, ours):
    """If our amplifier could serve more seats with a rejected layout, we hear of the best."""
    amplifier = hall["amplifier"]
    turned_down = [(*wiring.turned_down(amplifier), shape) for shape in SHAPES
                   for wiring in by_shape[shape] if wiring and not wiring.drive_for(amplifier)]
    best = min((rank for rank, _, _ in turned_down), default=None)
    if best and -best[0] > (ours.good if ours else 0):
        assert any(f"\n\n{turned_down_text(hall, shape, verdicts)}\nA larger amplifier" in report
                   for rank, verdicts, shape in turned_down if rank == best)
    else:
        assert "Turned down" not in report


def check_leaving_out(hall, report):
    """Without the seats that would be given up, a run gets a layout that serves all the rest."""
    if "seatings" in hall:
        return  # Leaving seats out could empty a seating, or take a shared seat from another.
    if "Turned down" in report:
        given_up = re.findall(r"^  (s\d+) ", report.split("Turned down")[1], re.M)
        rest = [seat for seat in hall["seats"] if seat["name"] not in given_up]
        assert f" 0 weak, {len(rest)} good, 0 too" in run_program({**hall, "seats": rest}).stdout


def check(hall, report, by_shape, one_current):
    wirings = sum(by_shape.values(), [])
    if not wirings:
        assert report == f"{NO_CIRCUIT}\n"
        return

    if ours := most_even_of(drivable(hall, wirings)):
        assert report.startswith("Most even layout"), "the amplifier can drive a layout"
        check_layout(hall, report, ours, one_current)
    else:
        assert report.startswith(NO_DRIVE)
    for shape in SHAPES:
        check_comparison(hall, report, shape, by_shape[shape], one_current)
    check_turned_down(hall, report, by_shape, ours)
    check_advice(report, wirings, ours)


def run_and_check(hall, by_shape, one_current):
    options = ["--one-current"] * one_current
    run = run_program(hall, "--all-seats", *options)
    try:
        assert run.returncode == (1 if run.stdout.startswith("No layout") else 0)
        check(hall, run.stdout, by_shape, one_current)
        check_usual_report(hall, run_program(hall, *options).stdout, run.stdout)
        check_leaving_out(hall, run.stdout)
    except Exception:
        print(f"{options} {json.dumps(hall)}\n{run.stdout}{run.stderr}")
        raise
    return run.stdout


def try_hall(hall, drives_to_try, one_current):
    """Checks the hall's report, and returns it. Also tries ratings that only just do, or don't."""
    by_shape = {shape: [] for shape in SHAPES}
    for shape, runs in layouts(hall):
        by_shape[shape].append(assess_seatings(hall, runs, one_current))

    if ours := most_even_of(drivable(hall, sum(by_shape.values(), []))):
        enough, short = 1.000001, 0.999999
        for need in drives_to_try(ours, hall["amplifier"]):
            for of_amps, of_volts in ((enough, enough), (short, enough), (enough, short)):
                amplifier = {"amps": need.amps * of_amps, "volts": need.volts * of_volts}
                run_and_check({**hall, "amplifier": amplifier}, by_shape, one_current)
    return run_and_check(hall, by_shape, one_current)


def try_halls(halls, drives_to_try, fewest_halls, one_current=False):
    """Checks each hall, and that at least as many reach each outcome as `fewest_halls` says.

    `drives_to_try` takes the most even layout and the amplifier, and gives the drives to put the
    ratings around.
    """
    with multiprocessing.Pool(4) as pool:
        reports = pool.starmap(try_hall, [(hall, drives_to_try, one_current) for hall in halls])
    for outcome, fewest in fewest_halls.items():
        assert sum(outcome in report for report in reports) >= fewest, f"too few got: {outcome}"
