"""Runs the built program, takes its reports apart, and words figures as a report should."""
import json
import os
import re
import subprocess

from model import in_millimeters, seats_in

SHAPES = ("perimeter", "figure-eight")
NO_CIRCUIT = "No layout: the routes make no closed circuit that avoids the forbidden areas."
NO_DRIVE = "No layout: the amplifier can't drive any of those that were compared."
TOO_CLOSE = "  The wire passes closer to # than the map can show. Follow the listed points."


def run_program(hall, *options):
    return subprocess.run([os.environ["PROGRAM"], *options], input=json.dumps(hall),
                          capture_output=True, text=True)


def figure(name, text):
    """The first word of the first line with this name, such as "Turns"."""
    return re.search(rf"^  {name} +(\S+)", text, re.M)[1]


def wire_of(report):
    """The printed runs and turns."""
    heading, directions = report.split("\n\n")[:2]
    points = [in_millimeters(*point) for point in re.findall(r"\((\S+), (\S+)\)", directions)]
    return list(zip(points, points[1:])), int(figure("Turns", heading))


def blocks_of(hall, report):
    """Each seating's seats, and its part of the report, from its figures to its last list."""
    if report.startswith("No layout"):
        return []
    top, *blocks = re.split(r"^(?=Seating: )", report.split("The best of each")[0], flags=re.M)
    return list(zip(seats_in(hall), blocks if "seatings" in hall else [top], strict=True))


def seat_rows(report):
    """Each listed seat's name, x, y, level and verdict."""
    return re.findall(r"^  (s\d+) +\((\S+), (\S+)\) +(no signal|\S+ dB) +(.*)$", report, re.M)


def level_text(level):
    return "no signal" if level < -600 else f"{level / 10:+} dB" if level else "0.0 dB"


def counts_text(verdicts):
    return ", ".join(f"{verdicts.count(name)} {name}" for name in ("weak", "good", "too strong"))


def place_text(seat):
    return "({:g}, {:g})".format(*seat["at"])


def table_text(rows):
    widths = [max(map(len, column)) for column in zip(*rows)]
    return "".join(f"  {'  '.join(map(str.ljust, row, widths)).rstrip()}\n" for row in rows)


def spread_text(design):
    return "over 60 dB" if design.spread > 600 else f"{design.spread / 10} dB"
