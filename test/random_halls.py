#!/usr/bin/env python3
"""Checks the built program's reports on random halls without `seatings`."""
import random

from checks import try_halls
from halls import millimeter_hall, whole_meter_hall
from reports import NO_CIRCUIT, NO_DRIVE

# Each kind of hall has to reach each outcome this often, or the checks would show little.
FEWEST_HALLS = {
    "Most even layout: perimeter": 30,
    "Most even layout: figure-eight": 30,
    "A larger amplifier": 30,
    "Turned down": 30,
    "Reduced": 10,
    NO_DRIVE: 30,
    NO_CIRCUIT: 10,
}


def drives_to_try(wiring, amplifier):
    """The chosen current, and the lowest that it could be reduced to."""
    [drive] = wiring.drive_for(amplifier)
    return [drive, wiring.lowest_drive(drive.turns)]


if __name__ == "__main__":
    for random_hall in (whole_meter_hall, millimeter_hall):
        halls = [random_hall(random.Random(seed)) for seed in range(300)]
        try_halls(halls, drives_to_try, FEWEST_HALLS)
