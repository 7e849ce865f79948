#!/usr/bin/env python3
"""Checks that the band and the center line in the built program's SVG are where totality goes."""
import math

from reading import EDGE, Drawing, Shape, ardra, distance_to_line, first_eclipse, of_class, spread_towns

GLOBE_RADIUS = 290


def with_towns_everywhere(world, count):
    """Wishes each of the towns a totality and a ring."""
    world["towns"] = spread_towns([f"Town {n}" for n in range(count)])
    world["wishes"] = [{"town": town["name"], "sees": sight} for town in world["towns"] for sight in ("total", "annular")]
    return world


def band(drawing, side):
    """Returns the band that a globe shows, which has to be the same one in every frame."""
    (link,) = {use.get("href") for group in of_class(drawing.svg, side) for use in group.findall(".//{*}use")}
    (path,) = [path for path in of_class(drawing.svg, "band") if path.get("id") == link[1:]]
    return Shape(path)


def check_towns(world, *options):
    """A town is in the band just when it's credited with totality or a ring."""
    drawing = Drawing(world, "--still", *options)
    bands = {side: band(drawing, side) for side in ("near", "far")}
    for name, (side, x, y) in drawing.dots().items():
        seen = drawing.sightings[name]
        found = bands[side].has(x, y)
        assert found in (bool(seen.cores), None), f"{name}: '{seen.verdict}', but in the band is {found}"
    assert any(seen.cores for seen in drawing.sightings.values()), "this world tests nothing"


def check_frames(world, *options):
    """The dark core never leaves the band, and the center line runs through it from end to end."""
    drawing = Drawing(world, *options)
    checked = 0
    for side in ("near", "far"):
        swept = band(drawing, side)
        (center_line,) = [Shape(path) for group in of_class(drawing.svg, side) for path in of_class(group, "center-line")]
        for frame in drawing.frames:
            where = f"on the {side} side at second {drawing.instant(frame)}"
            for core in of_class(of_class(frame, side)[0], "core"):
                (corners,) = Shape(core).pieces
                if any(math.hypot(x, y) > GLOBE_RADIUS - EDGE for x, y in corners):
                    continue

                # The edge of the day can cut a core to a crescent, which doesn't hold its own middle.
                x, y = [sum(values) / len(corners) for values in zip(*corners)]
                assert swept.has(x, y) is not False or Shape(core).has(x, y) is False, f"the core is off the band {where}"
                day = Shape(of_class(of_class(frame, side)[0], "day")[0])
                if all(day.has(*corner) for corner in corners):
                    gap = min((distance_to_line(piece, x, y) for piece in center_line.pieces), default=math.inf)
                    size = max(math.dist(corner, (x, y)) for corner in corners)
                    assert gap < size / 3 + EDGE, f"the center line is {gap} from the core {where}"
                    checked += 1

        for x, y in (point for piece in center_line.pieces for point in piece[::10]):
            assert swept.has(x, y) is not False, f"the center line leaves the band at {x}, {y}"
    assert checked, "this world tests nothing"


def check_gold_line(world, *options):
    """The line around the core has the core on just one side of it, wherever it shows."""
    drawing = Drawing(world, *options)
    checked = 0
    for frame in drawing.frames:
        for core in map(Shape, of_class(frame, "core")):
            for a, b in (side for piece in core.pieces for side in zip(piece, piece[1:] + piece[:1])):
                x, y, length = (a[0] + b[0]) / 2, (a[1] + b[1]) / 2, math.dist(a, b)
                if length < 20 or math.hypot(x, y) > GLOBE_RADIUS * 0.9:
                    continue

                dx, dy = (b[1] - a[1]) / length * 3, (a[0] - b[0]) / length * 3
                sides = [core.has(x + dx, y + dy), core.has(x - dx, y - dy)]
                assert None in sides or sides[0] != sides[1], f"a stray line at {x}, {y}, second {drawing.instant(frame)}"
                checked += 1
    assert checked, "this world tests nothing"


def check_key(expected, world, *options):
    """The key has just the marks that the globes ever show, in their own style, and a still has the same key."""
    still, drawing = Drawing(world, "--still", *options), Drawing(world, *options)
    for picture in (still, drawing):
        (key,) = of_class(picture.svg, "key")
        assert {item[1].get("class"): item[-1].text for item in key} == expected, [item[-1].text for item in key]

    globes = of_class(drawing.svg, "near") + of_class(drawing.svg, "far")
    for mark in ("penumbra", "core", "center-line"):
        paths = [path for globe in globes for path in of_class(globe, mark)]
        assert any(" " in path.get("d") for path in paths) == (mark in expected), mark
    assert any(band(drawing, side).pieces for side in ("near", "far")) == ("band" in expected)


WORLDS = {
    "the example": ardra(),
    "a ring": ardra(moon={"radius_km": 1100}),
    "a core that's a few kilometers wide": ardra(moon={"radius_km": 1600}),
    "a small core in a vast penumbra": ardra(sun={"radius_km": 2e7}, moon={"radius_km": 44_000}),
    "a track that winds around the planet": ardra(planet={"day_hours": 4}, moon={"orbit_days": 270}),
}

for name, world in WORLDS.items():
    print(name, flush=True)
    check_frames(world, "--to", "200")
    check_towns(with_towns_everywhere(world, 400), "--to", "10")

print("a core that covers the day side", flush=True)
check_towns(with_towns_everywhere(ardra(moon={"radius_km": 30_000}), 100), "--to", "10")
check_gold_line(ardra(moon={"radius_km": 30_000}), "--to", "200")

print("a core that wraps around the back of a globe", flush=True)
check_gold_line(ardra(planet={"radius_km": 1800}, moon={"radius_km": 70_000, "orbit_days": 1}), "--to", "1")

print("a track that's too long to draw without gaps", flush=True)
check_towns(with_towns_everywhere(ardra(planet={"day_hours": 1}, moon={"radius_km": 1620, "orbit_days": 338}), 400), "--to", "300")

print("the key", flush=True)
SHADOW = {"penumbra": "partial shadow"}
CORE = SHADOW | {"core": "shadow's core"}
CENTRAL = CORE | {"center-line": "center line"}
check_key(CENTRAL | {"band": "band of totality"}, ardra(), "--from", "125", "--to", "125")
check_key(CENTRAL | {"band": "band of a ring"}, ardra(moon={"radius_km": 1400}), "--from", "52", "--to", "52")
check_key(CENTRAL | {"band": "band of totality and a ring"}, ardra(moon={"radius_km": 1595}), "--from", "52", "--to", "52")
check_key(SHADOW, ardra(), "--from", "3", "--to", "3")


def grazing(degrees, **changes):
    """In this world's first eclipse, the moon passes over the pole, higher the more degrees it's given."""
    world = ardra(planet={"start_degrees": 0}, moon={"tilt_degrees": degrees, "node_degrees": 275, "start_degrees": 0}, **changes)
    return world | {"wishes": []}


# The core clips the planet though its middle misses. Then the shadow only falls where the horizon cuts the sun.
for expected, world in [(CORE | {"band": "band of totality"}, grazing(1.02)), ({}, grazing(15.9, sun={"radius_km": 4e7}))]:
    check_key(expected, world, *first_eclipse(world))
