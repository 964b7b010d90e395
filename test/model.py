"""A slow, plain model of a hearing loop, for random_halls.py. It shares no code with the program.

A hall is as its JSON file has it. A run is a straight piece of wire: two points, in millimeters.
"""
import functools
import math


def in_meters(*millimeters):
    return [value / 1000 for value in millimeters]


def in_millimeters(*meters):
    return tuple(round(1000 * float(value)) for value in meters)


def is_between(point, a, b):
    return all(min(a[axis], b[axis]) <= point[axis] <= max(a[axis], b[axis]) for axis in (0, 1))


def is_permitted(hall, a, b):
    """Whether a run, in millimeters, lies along the routes and touches no forbidden area."""
    routes = [[in_millimeters(*end) for end in route] for route in hall["routes"]]
    areas = [[in_millimeters(*area[end]) for end in ("from", "to")] for area in hall["forbidden"]]

    # The answer can only change where something ends, so try there, and half a millimeter on.
    axis = 0 if a[1] == b[1] else 1
    ends = {end[axis] + more for pair in [(a, b), *routes, *areas] for end in pair for more in (0, 0.5)}
    points = [(at, a[1]) if axis == 0 else (a[0], at) for at in ends]
    return all(any(is_between(point, *route) for route in routes)
               and not any(is_between(point, *area) for area in areas)
               for point in points if is_between(point, a, b))


def field(runs, seat):
    """The vertical field for one ampere, from the angles that each run's ends make at the ear."""
    (x, y), total = seat["at"], 0
    for run in runs:
        a, b = (in_meters(*end) for end in run)
        size = math.dist(a, b)
        east, north = (b[0] - a[0]) / size, (b[1] - a[1]) / size
        along = (x - a[0]) * east + (y - a[1]) * north
        left = (y - a[1]) * east - (x - a[0]) * north
        distance = math.hypot(left, seat["height"])
        angles = math.sin(math.atan2(along, distance)) + math.sin(math.atan2(size - along, distance))
        total += angles * left / (4 * math.pi * distance**2)
    return total


@functools.cache
def coupling(first, second, mm2):
    """The mutual inductance of two runs in henries, or of one run with itself."""
    along = 0 if first[0][1] == first[1][1] else 1
    if second[0][along] == second[1][along]:
        return 0
    own_distance = math.exp(-1 / 4) * math.sqrt(mm2 / math.pi)
    gap = math.hypot(first[0][1 - along] - second[0][1 - along], own_distance)

    def side_by_side(size):
        """Grover's formula for two equal wires, of which he makes up any two parallel ones."""
        diagonal = math.hypot(size, gap)
        return 2e-10 * (abs(size) * math.log((abs(size) + diagonal) / gap) - diagonal + gap)

    a, b, c, d = (end[along] for end in (*first, *second))
    return (side_by_side(d - a) + side_by_side(c - b) - side_by_side(c - a) - side_by_side(d - b)) / 2


def impedances(hall, runs):
    """The ohms at 1,600 Hz, with the lead, for each number of turns that's allowed."""
    mm2, lead = hall["wire"]["mm2"], hall["wire"]["lead"]
    meters = sum(math.dist(*run) for run in runs) / 1000
    henries = sum(coupling(first, second, mm2) for first in runs for second in runs)
    return {turns: math.hypot(0.01724 * (turns * meters + 2 * lead) / mm2,
                              2 * math.pi * 1600 * (turns**2 * henries + 0.7e-6 * lead))
            for turns in range(1, hall["wire"]["max_turns"] + 1)}
