#!/usr/bin/env python3
"""Has Chromium paint the built program's sky panels, and checks their pixels."""
import base64
import copy
import json
import xml.etree.ElementTree as tree

import browser
from reading import Drawing, ardra, children, numbers, of_class

HORIZON = 138
INSIDE = f"4 < x && x < 266 && 4 < y && y < {HORIZON}"  # The sky's own edge is a blend with what's outside.
tree.register_namespace("", "http://www.w3.org/2000/svg")

# For each pair of images, finds the most that a color differs in a region of the panel.
COMPARE = """<script>onload = () => {
  const pixels = image => {
    const canvas = new OffscreenCanvas(image.width, image.height).getContext("2d");
    canvas.drawImage(image, 0, 0);
    return canvas.getImageData(0, 0, image.width, image.height);
  };
  document.body.textContent = JSON.stringify(%s.map(([scale, region], index) => {
    const [a, b] = [0, 1].map(half => pixels(document.images[2 * index + half]));
    const is_in_region = new Function("x", "y", "return " + region);
    let most = [0];
    for (let at = 0; at < a.data.length; at++) {
      const difference = Math.abs(a.data[at] - b.data[at]);
      const x = ((at >> 2) %% a.width + 0.5) / scale, y = (Math.floor((at >> 2) / a.width) + 0.5) / scale;
      if (difference > most[0] && is_in_region(x, y)) most = [difference, Math.round(x), Math.round(y)];
    }
    return most;
  }));
}</script>"""

comparisons = []


class Panel:
    def __init__(self, drawing, group, where):
        self.definitions, self.group, self.where = children(drawing.svg, "defs")[0], group, where

    def without(self, is_dropped):
        group = copy.deepcopy(self.group)
        for parent in list(group.iter()):
            parent[:] = [node for node in parent if not is_dropped(node)]
        return group

    def expect_same(self, complaint, a, b, region, tolerance=2):
        # At these scales, the panel's edges fall between pixels.
        scale = [1.21, 0.84, 1.66][len(comparisons) % 3]
        images = ""
        for group in (a, b):
            svg = tree.Element("{http://www.w3.org/2000/svg}svg", width=str(int(272 * scale)), height=str(int(162 * scale)))
            svg.extend([self.definitions, tree.Element("rect", width="100%", height="100%"), group])
            group.set("transform", f"scale({scale})")
            images += f'<img src="data:image/svg+xml;base64,{base64.b64encode(tree.tostring(svg)).decode()}">'
        comparisons.append((f"{self.where}: {complaint}", tolerance, images, (scale, region)))


def uses(node, name):
    return node.get("href", "").startswith(name)


def check_black_moon(panel):
    """In totality, all of the moon that's above the ground is black."""
    x, y, radius = numbers(of_class(panel.group, "moon")[0], "cx", "cy", "r")
    moon = f"Math.hypot(x - {x}, y - {y}) < {radius - 2} && {INSIDE}"
    sky, black = panel.without(lambda node: uses(node, "#skyline")), panel.without(lambda node: True)
    panel.expect_same("the moon isn't black", sky, black, moon, tolerance=12)


def check_bite(panel):
    """Until the sun is covered, the sky around it is the same as if there were no moon, but for hidden stars."""
    x, y, radius = numbers(of_class(panel.group, "sun")[0], "cx", "cy", "r")
    sky = panel.without(lambda node: uses(node, "#stars"))
    moonless = panel.without(lambda node: uses(node, "#stars") or node.get("class") == "moon")
    around = f"Math.hypot(x - {x}, y - {y}) > {radius + 2} && {INSIDE}"
    panel.expect_same("the moon shows beyond its bite", sky, moonless, around)


def check_ground(panel):
    """Nothing in the sky shows through the ground, down to the panel's last row of pixels."""
    whole = panel.without(lambda node: False)
    bare = panel.without(lambda node: not (node.tag.endswith(("}g", "}text")) or uses(node, "#skyline") or node.get("class") == "cursor"))
    panel.expect_same("the sky shows under the ground", whole, bare, f"2 < x && x < 268 && y > {HORIZON + 2}")


def still(year, town):
    drawing = Drawing(ardra(), "--from", str(year), "--to", str(year), "--still")
    return Panel(drawing, drawing.panels(drawing.svg)[town], f"{town} in year {year}")


def film(name, world, *options):
    """Returns the panels of every twelfth frame, but for those whose sun is too far down to be drawn."""
    drawing = Drawing(world, *options)
    return [
        Panel(drawing, group, f"{town} in {name}, at second {drawing.instant(frame)}")
        for frame in drawing.frames[::12]
        for town, group in drawing.panels(frame).items()
        if of_class(group, "sun")
    ]


check_black_moon(still(125, "Velmar"))
check_bite(still(125, "Oskerry"))
check_ground(still(3, "Oskerry"))

for panels, has_totality in [
    (film("a totality at sunset", ardra(), "--from", "180", "--to", "180"), True),
    (film("a vast moon's shadow", ardra(moon={"radius_km": 8000}), "--to", "20"), True),
    (film("a ring", ardra(moon={"radius_km": 1400}), "--from", "52", "--to", "52"), False),
]:
    covered = [panel for panel in panels if any(uses(node, "#corona") for node in panel.group.iter())]
    assert bool(covered) == has_totality and len(covered) < len(panels), "this world tests nothing"
    for panel in panels:
        (check_black_moon if panel in covered else check_bite)(panel)
        check_ground(panel)

page = "".join(images for _, _, images, _ in comparisons) + COMPARE % json.dumps([job for *_, job in comparisons])
found = browser.ask(page, or_skip="there's no Chromium to paint the skies")
faults = [f"{what}, by {most} at {at}" for (what, tolerance, _, _), (most, *at) in zip(comparisons, found, strict=True) if most > tolerance]
assert not faults, f"{len(faults)} of {len(found)} comparisons fail, such as {faults[0]}"
