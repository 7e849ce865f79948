#!/usr/bin/env python3
"""Reads the built program's SVG as XML, and checks that each frame's map and panels agree."""
import json
import math
import os
import pathlib
import re
import subprocess
import xml.etree.ElementTree as tree

EXAMPLE = pathlib.Path(__file__).parent.parent / "examples" / "ardra.json"
EDGE = 1.0  # An outline has straight sides, so a dot within a pixel of it may be on either side.


def of_class(parent, name):
    return [node for node in parent.iter() if name in node.get("class", "").split()]


def corners(path):
    return [(float(x), float(y)) for x, y in re.findall(r"(-?[\d.]+),(-?[\d.]+)", path.get("d"))]


def is_inside(polygon, x, y):
    """Returns None for a point that's too near the edge to tell."""
    turned = 0
    for (ax, ay), (bx, by) in zip(polygon, polygon[1:] + polygon[:1]):
        ax, ay, bx, by = ax - x, ay - y, bx - x, by - y
        dx, dy = bx - ax, by - ay
        along = min(1, max(0, -(ax * dx + ay * dy) / (dx * dx + dy * dy or 1)))
        if math.hypot(ax + dx * along, ay + dy * along) < EDGE:
            return None
        turned += math.atan2(ax * by - ay * bx, ax * bx + ay * by)
    return abs(turned) > math.pi


def check(world, *options):
    """Draws an eclipse, checks every frame, and returns what the panels ever said."""
    pathlib.Path("world.json").write_text(json.dumps(world))
    command = [os.environ["PROGRAM"], "world.json", *options]
    listing = subprocess.run(command, check=True, capture_output=True, text=True).stdout
    svg = tree.parse("eclipse.svg").getroot()
    names = [town["name"] for town in world["towns"]]
    dots = {
        dot[0].text: (side, float(dot.get("cx")), float(dot.get("cy")))
        for side in ("near", "far")
        for group in of_class(svg, side)
        for dot in of_class(group, "town")
    }
    assert sorted(dots) == sorted(names), "every town is on one of the globes"

    frames = of_class(svg, "frame")
    assert len(frames) == 200
    said, saw_totality = set(), set()
    for frame in frames:
        clock = of_class(frame, "clock")[0].text
        statuses = [node.text for node in of_class(frame, "status")]
        assert len(statuses) == len(names)
        for name, status in zip(names, statuses):
            side, x, y = dots[name]
            is_central = status == "totality" or status.startswith("ring")
            is_up = not status.startswith("sun ")
            for layer, expected in [
                ("day", is_up),
                ("penumbra", is_up and status != "full sun"),
                ("core", is_central),
            ]:
                outermost = of_class(of_class(frame, side)[0], layer)[:1]
                found = is_inside(corners(outermost[0]), x, y) if outermost else False
                assert found in (expected, None), f"{clock}, {name}: '{status}', {layer} is {found}"

            said.add(re.sub(r"(under )?[\d.]+% ", "", status))
            if status == "totality":
                saw_totality.add(name)

    credited = {name for name in names if f"\n  {name}: total for" in listing}
    assert saw_totality == credited, "the list and the picture credit the same towns"
    return said


def ardra(**changes):
    world = json.loads(EXAMPLE.read_text())
    for part, fields in changes.items():
        world[part].update(fields)
    return world


said = check(ardra(), "--to", "200", "--top", "1")
assert {"totality", "covered", "full sun", "sun is down"} <= said

said = check(ardra(moon={"radius_km": 1100}), "--to", "200", "--top", "1")
assert "ring, covered" in said and "totality" not in said

# The track wraps around a planet that spins fast, and a vast moon darkens all of the day side.
for world in [ardra(planet={"day_hours": 4}, moon={"orbit_days": 150}), ardra(moon={"radius_km": 30000})]:
    assert "totality" in check(world, "--to", "200", "--top", "1")

# A name is only ever text.
world = ardra(planet={"name": "</title><script>"})
world["towns"][2]["name"] = "Salt & \"Smoke\" <'n'> 東京"
check(world, "--to", "200", "--top", "1")
assert "<script" not in pathlib.Path("eclipse.svg").read_text()
