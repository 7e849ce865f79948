#!/usr/bin/env python3
"""Checks that the built program copes with a world that has a great many towns and wishes."""
import json
import os
import pathlib
import subprocess

from reading import ardra


def crowded(towns, wishes):
    """The towns are close enough to see the same eclipse, and the wishes go to each in turn."""
    world = ardra()
    world["towns"] = [{"name": f"Town {n}", "latitude": 20 + n * 7.31 % 25, "longitude": n * 13.75 % 40} for n in range(towns)]
    world["wishes"] = [{"town": f"Town {n % towns}", "sees": "total"} for n in range(wishes)]
    return world


def run(world, *options):
    pathlib.Path("world.json").write_text(json.dumps(world))
    subprocess.run([os.environ["PROGRAM"], "world.json", *options], check=True, stdout=subprocess.DEVNULL, timeout=45)


# This takes about a second.
run(crowded(2500, 2500), "--to", "5", "--still")
