#!/usr/bin/env python3
"""Checks that the built program copes with a world that has a great many towns and wishes."""
import json
import os
import pathlib
import resource
import subprocess

from reading import ardra


def crowded(towns, wishes):
    """The towns are close enough to see the same eclipse, and the wishes go to each in turn."""
    world = ardra()
    world["towns"] = [{"name": f"Town {n}", "latitude": 20 + n * 7.31 % 25, "longitude": n * 13.75 % 40} for n in range(towns)]
    world["wishes"] = [{"town": f"Town {n % towns}", "sees": "total"} for n in range(wishes)]
    return world


def seconds(world, *options):
    """Returns the processor time of a run, which a busy machine barely changes."""
    before = resource.getrusage(resource.RUSAGE_CHILDREN).ru_utime
    pathlib.Path("world.json").write_text(json.dumps(world))
    subprocess.run([os.environ["PROGRAM"], "world.json", *options], check=True, stdout=subprocess.DEVNULL, timeout=45)
    return resource.getrusage(resource.RUSAGE_CHILDREN).ru_utime - before


# Eight times the input may take 64 times as long, since names are matched and placed pair by pair.
# A third loop would make that 512.
for name, run in {
    "towns": lambda size: seconds(crowded(40 * size, 1), "--to", "5"),
    "wishes": lambda size: seconds(crowded(6, 1000 * size), "--to", "5"),
    "towns and wishes": lambda size: seconds(crowded(150 * size, 150 * size), "--to", "5", "--still"),
    "towns and wishes to stage": lambda size: seconds(crowded(100 * size, 100 * size), "--stage", "Town 0", "--year", "5", "--day", "9", "--at", "13:00-13:09", "--still"),
    "years": lambda size: seconds(ardra(), "--to", str(500 * size), "--still"),
}.items():
    small, large = run(1), run(8)
    assert large < 100 * max(small, 0.02), f"8 times the {name} took {large:.2f} s, against {small:.2f} s"

# This takes about a second.
seconds(crowded(2500, 2500), "--to", "5", "--still")
