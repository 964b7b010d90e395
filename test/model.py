"""A slow, plain model of a hearing loop, for the random tests. It shares no code with the program.

A hall is as its JSON file has it. A run is a straight piece of wire: two points, in millimeters.
"""
import functools
import itertools
import math
from dataclasses import dataclass
from fractions import Fraction

SILENCE = -2000


def in_meters(*millimeters):
    return [value / 1000 for value in millimeters]


def in_millimeters(*meters):
    return tuple(round(1000 * float(value)) for value in meters)


def is_between(point, a, b):
    return all(min(a[axis], b[axis]) <= point[axis] <= max(a[axis], b[axis]) for axis in (0, 1))


def is_permitted(hall, a, b):
    """Whether a run, in millimeters, lies along the routes and touches no forbidden area."""
    routes = [[in_millimeters(*end) for end in route] for route in hall["routes"]]
    areas = [[in_millimeters(*area[end]) for end in ("from", "to")] for area in hall["forbidden"]]

    # The answer can only change where something ends, so try there, and half a millimeter on.
    axis = 0 if a[1] == b[1] else 1
    ends = {end[axis] for pair in [(a, b), *routes, *areas] for end in pair}
    ends |= {end + 0.5 for end in ends}
    points = [(at, a[1]) if axis == 0 else (a[0], at) for at in ends]
    return all(any(is_between(point, *route) for route in routes)
               and not any(is_between(point, *area) for area in areas)
               for point in points if is_between(point, a, b))


@functools.lru_cache(maxsize=10_000)
def run_field(run, x, y, height):
    """The vertical field for one ampere, from the angles that the run's ends make at the ear."""
    a, b = (in_meters(*end) for end in run)
    size = math.dist(a, b)
    east, north = (b[0] - a[0]) / size, (b[1] - a[1]) / size
    along = (x - a[0]) * east + (y - a[1]) * north
    left = (y - a[1]) * east - (x - a[0]) * north
    distance = math.hypot(left, height)
    angles = math.sin(math.atan2(along, distance)) + math.sin(math.atan2(size - along, distance))
    return angles * left / (4 * math.pi * distance**2)


def field(runs, seat):
    (x, y), height = seat["at"], seat["height"]
    return sum(run_field(run, x, y, height) for run in runs)


def level_of(strength):
    """A field in tenths of a decibel from 400 mA/m."""
    return round(200 * math.log10(max(abs(strength) / 0.4, 10 ** (SILENCE / 200))))


def verdict_of(level):
    return "weak" if level < -30 else "too strong" if level > 30 else "good"


@functools.lru_cache(maxsize=10_000)
def coupling(first, second, mm2):
    """The mutual inductance of two runs in henries, or of one run with itself."""
    along = 0 if first[0][1] == first[1][1] else 1
    if second[0][along] == second[1][along]:
        return 0
    own_distance = math.exp(-1 / 4) * math.sqrt(mm2 / math.pi)
    gap = math.hypot(first[0][1 - along] - second[0][1 - along], own_distance)

    def side_by_side(size):
        """Grover's formula for two equal wires, of which he makes up any two parallel ones."""
        diagonal = math.hypot(size, gap)
        return 2e-10 * (abs(size) * math.log((abs(size) + diagonal) / gap) - diagonal + gap)

    a, b, c, d = (end[along] for end in (*first, *second))
    return (side_by_side(d - a) + side_by_side(c - b)
            - side_by_side(c - a) - side_by_side(d - b)) / 2


def impedances(hall, runs):
    """The ohms at 1,600 Hz, with the lead, for each number of turns that's allowed."""
    mm2, lead = hall["wire"]["mm2"], hall["wire"]["lead"]
    meters = sum(math.dist(*run) for run in runs) / 1000
    henries = sum(coupling(first, second, mm2) for first in runs for second in runs)
    return {turns: math.hypot(0.01724 * (turns * meters + 2 * lead) / mm2,
                              2 * math.pi * 1600 * (turns**2 * henries + 0.7e-6 * lead))
            for turns in range(1, hall["wire"]["max_turns"] + 1)}


def outline(cells):
    """The runs that go counterclockwise around a set of cells, each of which is its four runs."""
    sides = {run for cell in cells for run in cell}
    return [(a, b) for a, b in sides if (b, a) not in sides]


def is_one_ring(runs):
    following, at, visited = dict(runs), runs[0][0], set()
    while at not in visited:
        visited.add(at)
        at = following[at]
    return len(visited) == len(runs)


def meet_once(one, other):
    """Whether two rings share just a point or a stretch, which has one more point than runs."""
    points = {a for a, _ in one} & {a for a, _ in other}
    return len(points) == len(set(one) & {(b, a) for a, b in other}) + 1


def layouts(hall):
    """Gives each layout's shape and runs, by trying every set of the cells between the routes."""
    xs, ys = (in_millimeters(*sorted({a[axis] for a, b in hall["routes"] if a[axis] == b[axis]}))
              for axis in (0, 1))
    cells = [tuple(itertools.pairwise([(x0, y0), (x1, y0), (x1, y1), (x0, y1), (x0, y0)]))
             for x0, x1 in itertools.pairwise(xs) for y0, y1 in itertools.pairwise(ys)]
    permitted = {run for cell in cells for run in cell if is_permitted(hall, *run)}

    rings = {}
    for size in range(1, len(cells) + 1):
        for region in itertools.combinations(cells, size):
            runs = outline(region)
            if permitted.issuperset(runs) and is_one_ring(runs):
                rings[frozenset(region)] = runs
                yield "perimeter", runs

    for one, other in itertools.combinations(rings, 2):
        if not one & other and meet_once(rings[one], rings[other]):
            yield "figure-eight", rings[one] + [(b, a) for a, b in rings[other]]


@dataclass
class Drive:
    steps: int  # of 0.1 dB, below the full current
    turns: int
    amps: float
    volts: float


@dataclass(eq=False)
class Design:
    good: int
    spread: int  # in tenths of a decibel, or 601 for any that's over 60 dB
    gain: int  # of the full current, in tenths of a decibel above one ampere in one turn
    ohms: dict  # for each number of turns
    fields: list  # at each seat, for one ampere in one turn
    length: float  # of one turn, in millimeters

    @functools.lru_cache(maxsize=10_000)
    def verdicts(self, ampere_turns):
        return [verdict_of(level_of(each * ampere_turns)) for each in self.fields]

    def ampere_turns(self, steps):
        return 10 ** ((self.gain - steps) / 200)

    def drive(self, steps, turns):
        amps = self.ampere_turns(steps) / turns
        return Drive(steps, turns, amps, amps * self.ohms[turns])

    @functools.cached_property
    def allowed_steps(self):
        """Reduces the current, a step at a time, until that costs a good seat."""
        full = self.verdicts(self.ampere_turns(0))
        good = [each for each, verdict in zip(self.fields, full) if verdict == "good"]
        for steps in itertools.count():
            ampere_turns = self.ampere_turns(steps)
            if any(verdict_of(level_of(each * ampere_turns)) == "weak" for each in good):
                return range(steps)

    def drive_for(self, amplifier):
        """The one with the fewest steps, and then the fewest turns. None if it's rejected."""
        return self.drive_within(amplifier["amps"], amplifier["volts"])

    @functools.lru_cache(maxsize=10_000)
    def drive_within(self, amps, volts):
        reach = {turns: turns * min(amps, volts / ohms) for turns, ohms in self.ohms.items()}
        most = max(reach.values())
        for steps in self.allowed_steps:
            if (needed := self.ampere_turns(steps)) <= most:
                return self.drive(steps, min(turns for turns in reach if needed <= reach[turns]))
        return None

    def steps_to_fit(self, amplifier, turns):
        """The fewest that fit both ratings, however many good seats they cost."""
        reach = turns * min(amplifier["amps"], amplifier["volts"] / self.ohms[turns])
        return max(math.ceil(self.gain - 200 * math.log10(reach)), 0)


def assess(hall, runs):
    """Tries each seat as the weakest good one. None if no seat has any field."""
    fields = [field(runs, seat) for seat in hall["seats"]]
    levels = [level_of(each) for each in fields]
    groups = [[level for level in levels if low <= level <= low + 60]
              for low in levels if low > SILENCE]
    if not groups:
        return None
    good = max(groups, key=lambda group: (len(group), min(group)))
    gain = math.ceil(-(min(good) + max(good)) / 2)
    spread = min(max(levels) - min(levels), 601)
    length = sum(math.dist(*run) for run in runs)
    return Design(len(good), spread, gain, impedances(hall, runs), fields, length)


@dataclass(eq=False)
class Wiring:
    """One layout, for all of a hall's seatings."""
    seatings: list  # each as a Design of its own
    deciders: list  # for each seating, the Design whose seats decide its current

    def verdicts(self):
        return [own.verdicts(decider.ampere_turns(0))
                for own, decider in zip(self.seatings, self.deciders)]

    @functools.cached_property
    def good(self):
        return sum(self.verdicts(), []).count("good")

    @property
    def spread(self):
        return max(own.spread for own in self.seatings)

    def unevenness(self):
        return -self.good, self.spread

    def drive(self, steps, turns):
        """For the largest current."""
        return max(self.deciders, key=lambda decider: decider.gain).drive(steps, turns)

    def lowest_drive(self, turns):
        """For the largest current, once each is reduced as far as it may be."""
        return max((each.drive(each.allowed_steps[-1], turns) for each in self.deciders),
                   key=lambda drive: drive.amps)

    def drive_for(self, amplifier):
        """Each seating's drive, or None if no number of turns will do."""
        return self.drives_within(amplifier["amps"], amplifier["volts"])

    @functools.lru_cache(maxsize=10_000)
    def drives_within(self, amps, volts):
        def reduced(decider, turns):
            drives = (decider.drive(steps, turns) for steps in decider.allowed_steps)
            fitting = (drive for drive in drives if drive.amps <= amps and drive.volts <= volts)
            return next(fitting, None)

        choices = [[reduced(decider, turns) for decider in self.deciders]
                   for turns in self.seatings[0].ohms]
        return min(filter(all, choices), default=None,
                   key=lambda drives: (max(drive.steps for drive in drives), drives[0].turns))

    def turned_down(self, amplifier):
        """Its rank and each seating's verdicts, if good seats may be lost."""
        _, turns = min((max(each.steps_to_fit(amplifier, turns) for each in self.deciders), turns)
                       for turns in self.seatings[0].ohms)
        verdicts = [own.verdicts(decider.ampere_turns(decider.steps_to_fit(amplifier, turns)))
                    for own, decider in zip(self.seatings, self.deciders)]
        good = sum(verdicts, []).count("good")
        return (-good, self.spread, turns * self.seatings[0].length), verdicts


class PlainWiring(Wiring):
    """For a hall without `seatings`, which may allow too many turns to try each at every step."""

    def drive_for(self, amplifier):
        drive = self.seatings[0].drive_for(amplifier)
        return drive and [drive]


def seats_in(hall):
    """Each seating's seats, with the shared ones first."""
    if "seatings" not in hall:
        return [hall["seats"]]
    return [hall.get("seats", []) + seating["seats"] for seating in hall["seatings"]]


def assess_seatings(hall, runs, one_current):
    """None if some seating has no field at any seat."""
    seatings = [assess({**hall, "seats": seats}, runs) for seats in seats_in(hall)]
    if not all(seatings):
        return None
    if "seatings" not in hall:
        return PlainWiring(seatings, seatings)
    if one_current:
        together = assess({**hall, "seats": sum(seats_in(hall), [])}, runs)
        return Wiring(seatings, [together] * len(seatings))
    return Wiring(seatings, seatings)


def click_currents(amplifier):
    """Each click's exact current."""
    amps, clicks = Fraction(str(amplifier["amps"])), amplifier["clicks"]
    return {click: amps * click / clicks for click in range(1, clicks + 1)}


def nearest_clicks(currents, printed):
    """The clicks whose current is nearest to the printed one, with the lower first."""
    gaps = {click: abs(amps - Fraction(printed)) for click, amps in currents.items()}
    least = min(gaps.values(), default=None)
    return [click for click, gap in gaps.items() if gap == least]
