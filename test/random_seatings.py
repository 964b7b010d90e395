#!/usr/bin/env python3
"""Checks the built program's reports on random halls with `seatings`."""
from checks import try_halls
from halls import seated_hall
from reports import NO_DRIVE

# With and without --one-current, this many halls have to reach each outcome.
FEWEST_HALLS = {
    "Most even layout: perimeter": 20,
    "Most even layout: figure-eight": 20,
    "A larger amplifier": 20,
    "Turned down": 10,
    "Reduced": 10,
    NO_DRIVE: 10,
}


def drives_to_try(wiring, amplifier):
    """Just the lowest currents, since the model of several seatings is slow."""
    return [wiring.lowest_drive(wiring.drive_for(amplifier)[0].turns)]


if __name__ == "__main__":
    for one_current in (False, True):
        halls = [seated_hall(seed) for seed in range(150)]
        try_halls(halls, drives_to_try, FEWEST_HALLS, one_current)
