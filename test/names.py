#!/usr/bin/env python3
"""Has Chromium set the built program's SVGs, and checks where each town's name and the key land."""
import math
import pathlib

import browser
from reading import Drawing, ardra, spread_towns

# A box is its left, top, right and bottom, in the picture's own units.
MEASURE = """<script>
const measure = svg => {
  const {width, height} = svg.viewBox.baseVal;
  Object.assign(svg.style, {width: width + "px", height: height + "px", position: "absolute", left: 0, top: 0});
  const find = selector => [...svg.querySelectorAll(selector)].map(node => {
    const {left, top, right, bottom} = node.getBoundingClientRect();
    const size = parseFloat(getComputedStyle(node).fontSize) * node.getScreenCTM().a;
    return {text: node.textContent, box: [left, top, right, bottom], size};
  });
  return {
    picture: [0, 0, width, height],
    names: find(".names text"),
    dots: find(".town"),
    bars: find(":scope > g:not([class]) > rect:first-child"),
    captions: find(":scope > g:not([class]) > text:first-of-type"),
    panels: find(":scope > g:not([class]) > rect, :scope > g:not([class]) > text, .sky > rect"),
    headings: find(":scope > text"),
    key: find(".key > g"),
    globes: find(".rim"),
  };
};
document.body.textContent = JSON.stringify([...document.querySelectorAll("svg")].map(measure));
</script>"""


def holds(outer, inner):
    return outer[0] <= inner[0] and outer[1] <= inner[1] and inner[2] <= outer[2] and inner[3] <= outer[3]


def overlap(a, b):
    return a[0] < b[2] and b[0] < a[2] and a[1] < b[3] and b[1] < a[3]


def gap(a, b):
    return math.hypot(max(a[0] - b[2], b[0] - a[2], 0), max(a[1] - b[3], b[1] - a[3], 0))


def check(towns, page, where):
    assert sorted(name["text"] for name in page["names"]) == sorted(towns), f"{where}: every name is written whole"
    dots = {dot["text"]: dot["box"] for dot in page["dots"]}
    for name in page["names"]:
        text, box = name["text"], name["box"]
        which = f"{where}: {text[:30]}, at {[round(edge) for edge in box]},"
        assert holds(page["picture"], box), f"{which} is cut by the picture's edge"
        assert gap(box, dots[text]) < 16 and not overlap(box, dots[text]), f"{which} isn't beside its dot"
        assert round(name["size"], 2) >= 10 or len(text) > 20 and box[2] - box[0] > 50, f"{which} is needlessly small"
        for part in ("panels", "headings", "key"):
            assert not any(overlap(box, other["box"]) for other in page[part]), f"{which} is over the {part}"

    # A name under a panel keeps to that panel's width, but for the tail of a letter such as J.
    assert [caption["text"] for caption in page["captions"]] == towns
    for caption, bar in zip(page["captions"], page["bars"], strict=True):
        (left, _, right, _), (start, _, end, _) = caption["box"], bar["box"]
        tail = (end - start) / 50 + 1
        assert start - tail < left and right < end + tail, f"{where}: {caption['text'][:30]} is wider than its panel"

    for text in page["captions"] + page["headings"] + page["key"]:
        assert holds(page["picture"], text["box"]), f"{where}: the picture's edge cuts {text['text'][:30]}"

    assert page["key"] and len(page["globes"]) == 2
    for index, item in enumerate(page["key"]):
        others = page["globes"] + page["panels"] + page["headings"] + page["key"][:index]
        assert not any(overlap(item["box"], other["box"]) for other in others), f"{where}: {item['text']} isn't clear"


def check_apart(page, where):
    for index, name in enumerate(page["names"]):
        for other in page["names"][:index] + page["dots"]:
            assert not overlap(name["box"], other["box"]), f"{where}: {name['text']} is over {other['text']}"


def scattered(names, **changes):
    """With towns all over the planet, many of them are at the globes' rims."""
    return ardra(**changes) | {"towns": spread_towns(names), "wishes": []}


pictures = []


def draw(where, world, year, more_years=0):
    drawing = Drawing(world, "--from", str(year), "--to", str(year + more_years), "--still")
    pictures.append((where, drawing.names, pathlib.Path("eclipse.svg").read_text()))


for year in [3, 80, 125]:
    draw(f"year {year}", ardra(), year)

NAMES = [
    "Ys",
    "Tamarind Bay",
    "WOMMAWAMMOW",
    "Saint Æthelwulf’s-upon-the-Marshes of the Lower Ardøy",
    "Llanfairpwllgwyngyllgogerychwyrndrobwllllantysiliogogogoch" * 9,
    "ЖЩЮШЖЩЮШ",
    "東京" * 20,
    "مدينة الشمس",
    "\N{THREE-EM DASH}\N{PER TEN THOUSAND SIGN}\N{VOLCANO}" * 5,
]
for year, name in enumerate(NAMES, 1):
    for count in (1, 6, 150):
        draw(f"{count} of {name[:12]}", scattered([f"{name} {n}" for n in range(count)], planet={"name": name * 3}), year)

letters = [chr(code) for code in [*range(0x21, 0x7F), *range(0xA1, 0x180), 0x2019] if chr(code).isprintable()]
for start in range(0, len(letters), 36):
    draw("a row of one letter", scattered([f"{letter * 200}{n}" for n, letter in enumerate(letters[start : start + 36])]), 1)

draw("the widest key", scattered([f"{NAMES[n % 4]} {n}" for n in range(150)], moon={"radius_km": 1595}), 80)
assert "band of totality and a ring" in pictures[-1][2]

# The clock is wider when an eclipse goes on for many days.
slow = {"planet": {"day_hours": 1000, "year_days": 20_000}, "moon": {"orbit_days": 13_000, "tilt_degrees": 0}}
draw("a wide clock", scattered([f"{NAMES[n % 4]} {n}" for n in range(200)], **slow), 1, more_years=2)

pages = browser.ask("".join(svg for _, _, svg in pictures) + MEASURE, or_skip="there's no Chromium to set the names")
for (where, towns, _), page in zip(pictures, pages, strict=True):
    check(towns, page, where)
    if where.startswith("year "):
        check_apart(page, where)
