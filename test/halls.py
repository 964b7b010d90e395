"""Makes random halls, as their JSON files would have them."""
import random

from model import in_meters


def whole_meter_hall(rng):
    width, length = rng.randint(6, 30), rng.randint(6, 20)
    xs = {0, width, *rng.sample(range(width), 2)}
    ys = {0, length, *rng.sample(range(length), 2)}
    routes = [[[x, rng.choice([0, 0, *ys - {length}])], [x, length]] for x in xs]
    routes += [[[width, y], [rng.choice([0, 0, *xs - {width}]), y]] for y in ys]
    corners = [(rng.randrange(width), rng.randrange(length)) for _ in range(rng.randint(0, 3))]
    places = {(rng.randint(0, 10 * width) / 10, rng.randint(0, 10 * length) / 10)
              for _ in range(rng.randint(1, 40))}
    return {
        "room": {"width": width, "length": length},
        "amplifier": {"amps": rng.choice([1, 3, 8]), "volts": rng.choice([4, 12, 40])},
        "wire": {"mm2": rng.choice([0.75, 2.5]), "max_turns": 4, "lead": rng.choice([0, 15])},
        "routes": routes,
        "forbidden": [{"from": [x, y], "to": [x + 1, y + 1]} for x, y in corners],
        "seats": [{"name": f"s{index}", "at": at, "height": rng.choice([1.2, 1.7])}
                  for index, at in enumerate(sorted(places))],
    }


def pieces(rng, end):
    """Covers 0 to `end`, or nearly, with stretches that touch, overlap or miss by a millimeter."""
    cut = rng.randint(600, end - 600)
    start, gap = rng.choice([0] * 11 + [1]), rng.choice([0, 0, 0, 0, -1, -500, -500, 1])
    return [[start, cut], [end, cut + gap]]


def near(rng, lines):
    """A stretch that begins on one of the lines, or a millimeter to either side of it."""
    edge = rng.choice(lines) + rng.choice([-1, 0, 1])
    return [min(max(at, 0), lines[-1]) for at in (edge, edge + rng.choice([-900, 0, 900]))]


def millimeter_hall(rng):
    """Nothing in it is a round number, and a millimeter often decides where the wire may go."""
    width, length = rng.randint(3000, 30_000), rng.randint(3000, 20_000)
    xs, ys = (sorted({0, side, *rng.sample(range(side), 2)}) for side in (width, length))
    routes = [[in_meters(x, y) for y in piece] for x in xs for piece in pieces(rng, length)]
    routes += [[in_meters(x, y) for x in piece] for y in ys for piece in pieces(rng, width)]
    rng.shuffle(routes)
    areas = [zip(near(rng, xs), near(rng, ys)) for _ in range(rng.choice([0, 1, 2, 3, 12]))]
    places = {(rng.randint(0, width), rng.randint(0, length)) for _ in range(rng.randint(1, 40))}
    amps, volts, max_turns = rng.choice([(9, 12, 1), (4, 30, 10), (4, 30, 10), (0.05, 1000, 300)])
    return {
        "room": {"width": width / 1000, "length": length / 1000},
        "amplifier": {"amps": round(amps * rng.uniform(0.1, 1), 4),
                      "volts": round(volts * rng.uniform(0.1, 1), 3)},
        "wire": {"mm2": rng.choice([0.5, 1.31, 4]), "max_turns": max_turns,
                 "lead": rng.choice([0, rng.randint(1, 80_000) / 1000])},
        "routes": routes,
        "forbidden": [{"from": in_meters(*a), "to": in_meters(*b)} for a, b in areas],
        "seats": [{"name": f"s{index}", "at": in_meters(*at),
                   "height": rng.randint(900, 1900) / 1000}
                  for index, at in enumerate(sorted(places))],
    }


def seated_hall(seed):
    """Deals a random hall's seats out among seatings, which may have places in common."""
    rng = random.Random(seed)
    hall = rng.choice([whole_meter_hall, millimeter_hall])(rng)
    hall["wire"]["max_turns"] = min(hall["wire"]["max_turns"], 10)  # The model tries every step.
    hall["amplifier"]["amps"] = max(hall["amplifier"]["amps"], 1)
    seats = hall.pop("seats")
    shared = seats[:min(rng.choice([0, 0, 1, 3]), len(seats) - 1)]
    others = seats[len(shared):]
    if shared or rng.random() < 0.5:
        hall["seats"] = shared
    hall["seatings"] = [
        {"name": f"Use {index}",
         "seats": rng.sample(others, rng.randint(0 if shared else 1, min(len(others), 8)))}
        for index in range(rng.choice([1, 2, 2, 3, 3, 4, 12]))]
    return hall
