#!/usr/bin/env python3
"""Has Chromium set the built program's SVGs, and checks where each town's name lands."""
import pathlib

import browser
from reading import Drawing, ardra

# A box is its left, top, right and bottom, in the picture's own units.
MEASURE = """<script>
const measure = svg => {
  const {width, height} = svg.viewBox.baseVal;
  Object.assign(svg.style, {width: width + "px", height: height + "px", position: "absolute", left: 0, top: 0});
  const find = selector => [...svg.querySelectorAll(selector)].map(node => {
    const {left, top, right, bottom} = node.getBoundingClientRect();
    return [node.textContent, [left, top, right, bottom]];
  });
  return {
    picture: [0, 0, width, height],
    names: find(".names text"),
    panels: find(":scope > g:not([class]) > rect, :scope > g:not([class]) > text, .sky > rect"),
  };
};
document.body.textContent = JSON.stringify([...document.querySelectorAll("svg")].map(measure));
</script>"""


def holds(outer, inner):
    return outer[0] <= inner[0] and outer[1] <= inner[1] and inner[2] <= outer[2] and inner[3] <= outer[3]


def overlap(a, b):
    return a[0] < b[2] and b[0] < a[2] and a[1] < b[3] and b[1] < a[3]


def check(towns, page, where):
    assert sorted(name for name, _ in page["names"]) == sorted(towns), f"{where}: every name is written whole"
    for name, box in page["names"]:
        assert holds(page["picture"], box), f"{where}: the picture's edge cuts {name}, at {box}"
        assert not any(overlap(box, panel) for _, panel in page["panels"]), f"{where}: {name} is over a panel"


pictures = []


def draw(where, world, year):
    drawing = Drawing(world, "--from", str(year), "--to", str(year), "--still")
    pictures.append((where, drawing.names, pathlib.Path("eclipse.svg").read_text()))


draw("year 3", ardra(), 3)
draw("year 80", ardra(), 80)

pages = browser.ask("".join(svg for _, _, svg in pictures) + MEASURE, or_skip="there's no Chromium to set the names")
assert len(pages) == len(pictures)
for (where, towns, _), page in zip(pictures, pages):
    check(towns, page, where)
