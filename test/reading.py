"""Runs the built program, and reads its list and its picture back, for the scripts beside this.

A time is a count of seconds from the midnight before the shadow arrives.
"""
import json
import math
import os
import pathlib
import re
import subprocess
import xml.etree.ElementTree as tree

EXAMPLE = pathlib.Path(__file__).parent.parent / "examples" / "ardra.json"
EDGE = 1.0  # An outline has straight sides, so a dot within a pixel of it may be on either side.


def ardra(**changes):
    world = json.loads(EXAMPLE.read_text())
    for part, fields in changes.items():
        world[part].update(fields)
    return world


def spread_towns(names):
    """Spreads towns evenly over the planet, in a spiral from pole to pole."""
    return [
        {"name": name, "latitude": math.degrees(math.asin((2 * n + 1) / len(names) - 1)), "longitude": n * 137.508 % 360}
        for n, name in enumerate(names)
    ]


def of_class(parent, name):
    return [node for node in parent.iter() if name in node.get("class", "").split()]


def children(parent, tag):
    return parent.findall("{*}" + tag)


def numbers(node, *names):
    return [float(node.get(name)) for name in names]


def distance_to_line(points, x, y):
    nearest = math.dist(points[0], (x, y))
    for (ax, ay), (bx, by) in zip(points, points[1:]):
        dx, dy = bx - ax, by - ay
        along = min(1, max(0, ((x - ax) * dx + (y - ay) * dy) / (dx * dx + dy * dy or 1)))
        nearest = min(nearest, math.hypot(ax + dx * along - x, ay + dy * along - y))
    return nearest


def turns_around(polygon, x, y):
    angles = [math.atan2(corner_y - y, corner_x - x) for corner_x, corner_y in polygon]
    return round(sum(math.remainder(b - a, math.tau) for a, b in zip(angles, angles[1:] + angles[:1])) / math.tau)


def direction(polygon):
    """Returns the turns that a polygon makes around a point inside it."""
    return 1 if sum(ax * by - ay * bx for (ax, ay), (bx, by) in zip(polygon, polygon[1:] + polygon[:1])) > 0 else -1


class Shape:
    """The pieces of a path, which SVG fills by its nonzero rule."""

    def __init__(self, path):
        self.pieces = [
            [(float(x), float(y)) for x, y in re.findall(r"(-?[\d.]+),(-?[\d.]+)", piece)]
            for piece in path.get("d").split("M")[1:]
        ]
        self.boxes = [(min(xs), max(xs), min(ys), max(ys)) for xs, ys in (zip(*piece) for piece in self.pieces)]

    def has(self, x, y):
        """Returns None for a point that's too near the edge to tell."""
        least = most = 0
        for piece, (left, right, top, bottom) in zip(self.pieces, self.boxes):
            if left - EDGE < x < right + EDGE and top - EDGE < y < bottom + EDGE:
                is_on_edge = distance_to_line(piece + piece[:1], x, y) < EDGE
                turns = [0, direction(piece)] if is_on_edge else [turns_around(piece, x, y)]
                least, most = least + min(turns), most + max(turns)
        return True if least > 0 or most < 0 else False if least == most else None


class Sighting:
    """What the list says of one town. A visit or a core is its first second and its last."""

    def __init__(self, verdict, contacts):
        def times(*labels):
            return [at for label, at in contacts if label in labels]

        self.verdict = verdict
        self.greatest = next(iter(times("greatest")), None)
        self.visits = list(zip(times("first touch", "sunrise"), times("last touch", "sunset")))
        self.totalities = list(zip(times("totality begins"), times("totality ends")))
        self.rings = list(zip(times("ring begins"), times("ring ends")))
        self.cores = sorted(self.totalities + self.rings)

    def phase(self, at):
        for phase, spans in [("total", self.totalities), ("ring", self.rings), ("partial", self.visits)]:
            if any(first <= at <= last for first, last in spans):
                return phase
        return "none"


def run(world, *options):
    """Returns the list."""
    pathlib.Path("world.json").write_text(json.dumps(world))
    command = [os.environ["PROGRAM"], "world.json", *options]
    return subprocess.run(command, check=True, capture_output=True, text=True).stdout


def first_eclipse(world):
    """Returns the options that draw the first eclipse of year 1, whatever its rank."""
    return "--to", "1", "--draw", re.search(r"^Year .*, rank (\d+)", run(world, "--to", "1", "--still"), re.M)[1]


class Drawing:
    """A picture in eclipse.svg, and the list's entry for the eclipse that it shows."""

    def __init__(self, world, *options):
        listing = run(world, *options)
        self.world = world
        self.names = [town["name"] for town in world["towns"]]
        self.day = round(world["planet"]["day_hours"] * 3600)
        self.svg = tree.parse("eclipse.svg").getroot()
        self.frames = of_class(self.svg, "frame")

        rank = re.search(r"^Drew rank (\d+)", listing, re.M)[1]
        (entry,) = [part for part in listing.split("\n\n") if re.match(rf"Year .*, rank {rank}\b", part)]
        heading, shadow, *lines = entry.splitlines()
        self.date, self.kind = re.match(r"(.*): (\w+) eclipse", heading.lower()).groups()
        self.first, greatest, self.last = [at for _, at in self.events(shadow)]
        assert self.first <= greatest <= self.last and f"({self.date}) in eclipse.svg" in listing

        # A warning only stands in for the verdict of a town that has none.
        warnings = dict(re.findall(r"^  (.*): (sun \w+ on the horizon), not counted$", entry, re.M))
        lines = [line for line in lines if not line.endswith(", not counted")]
        self.sightings = {name: Sighting(warnings.get(name, "sees no eclipse"), []) for name in self.names}
        for summary, contacts in zip(lines[::2], lines[1::2]):
            name, verdict = re.match(r"  (.*): (.*), at \S+ local time", summary).groups()
            self.sightings[name] = Sighting(verdict, self.events(contacts))

    def seconds(self, clock):
        hours, minutes, seconds, days = re.fullmatch(r"(\d+):(\d\d):(\d\d)(?:\+(\d+)d)?", clock).groups(0)
        return int(days) * self.day + int(hours) * 3600 + int(minutes) * 60 + int(seconds)

    def events(self, line):
        parts = [part.rsplit(" ", 1) for part in line.strip().split(", ")]
        return [(label, self.seconds(clock)) for label, clock in parts]

    def instant(self, frame):
        (clock,) = of_class(frame, "clock")
        return self.seconds(clock.text)

    def captions(self):
        """Returns each panel's caption, by the name that's written in it."""
        groups = [group for group in children(self.svg, "g") if not group.get("class") and children(group, "text")]
        return {children(group, "text")[0].text: group for group in groups}

    def panels(self, frame):
        """Returns a frame's panels, by the name in the caption that each is drawn over."""
        names = {group.get("transform"): name for name, group in self.captions().items()}
        return {names[group.get("transform")]: group for group in frame if of_class(group, "sky")}

    def dots(self):
        """Returns each town's globe, and its place on it."""
        return {
            dot[0].text: (side, *numbers(dot, "cx", "cy"))
            for side in ("near", "far")
            for group in of_class(self.svg, side)
            for dot in of_class(group, "town")
        }
