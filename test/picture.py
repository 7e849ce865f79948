#!/usr/bin/env python3
"""Checks that in every frame of the built program's SVG, the map, the panels and the list agree."""
import math
import pathlib
import re

from reading import Drawing, Shape, ardra, children, numbers, of_class, run

ROUNDING = 0.051  # Lengths are written to a tenth of a pixel.
BAR_WIDTH = 270
PANEL_HEIGHT = 212
HORIZON = 138


def along_bar(drawing, at):
    return BAR_WIDTH * (at - drawing.first) / (drawing.last + 1 - drawing.first)


def check_captions(drawing):
    """Under each town's name are the list's verdict for that town, and a bar of its contacts."""
    captions = drawing.captions()
    assert list(captions) == drawing.names
    for name, caption in captions.items():
        seen = drawing.sightings[name]
        verdict = children(caption, "text")[1]
        assert verdict.text == seen.verdict + (" at greatest" if seen.visits and not seen.cores else ""), name
        assert (verdict.get("class") == "gold") == bool(seen.cores), name

        for color, spans in [("#5679b5", seen.visits), ("#ffd27a", seen.cores)]:
            bars = [numbers(bar, "x", "width") for bar in children(caption, "rect") if bar.get("fill") == color]
            assert len(bars) == len(spans), f"{name} has {bars} for {spans}"
            for (x, width), (first, last) in zip(bars, spans):
                left, right = along_bar(drawing, first), along_bar(drawing, last + 1)
                assert abs(x - left) < ROUNDING and abs(width - max(right - left, 1.5)) < ROUNDING, name


def check_instant(drawing, town, panel, at):
    """A panel's words, its local time and its cursor are all for the instant on the map's clock."""
    where = f"{town['name']} at second {at}"
    status = of_class(panel, "status")[0].text
    seen = drawing.sightings[town["name"]]
    phase = seen.phase(at)
    wording = {
        "total": "totality",
        "ring": r"ring, (under )?[\d.]+% covered",
        "partial": r"(under )?[\d.]+% covered",
        "none": "full sun|sun on the horizon|sun is down",
    }
    assert re.fullmatch(wording[phase], status), f"{where}: '{status}', but the list says {phase}"

    if at == seen.greatest and phase != "total":
        assert status.removeprefix("ring, ") == seen.verdict.split(", ")[1], f"{where}: '{status}' isn't the caption's cover"

    ahead = town["longitude"] / 360 * drawing.day
    local = (at + int(ahead + math.copysign(0.5, ahead))) % drawing.day  # Python's round takes halves to even.
    assert of_class(panel, "local")[0].text == f"{local // 3600:02}:{local // 60 % 60:02} local", where

    x, width = numbers(of_class(panel, "cursor")[0], "x", "width")
    assert abs(x + width / 2 - along_bar(drawing, at)) < ROUNDING, f"{where}: the cursor is at {x}"


def hidden_share(sun, moon):
    """Measures how much of the drawn sun the drawn moon hides, in strips across both."""
    (sun_x, sun_y, sun_r), (moon_x, moon_y, moon_r) = sun, moon
    apart = math.dist((sun_x, sun_y), (moon_x, moon_y))
    whole = hidden = 0
    for step in range(100):
        y = sun_r * (step + 0.5) / 100
        half, moon_half = math.sqrt(sun_r**2 - y**2), math.sqrt(max(moon_r**2 - y**2, 0))
        whole += 2 * half
        hidden += max(min(half, apart + moon_half) - max(-half, apart - moon_half), 0)
    return hidden / whole


def check_sky(panel, status, where):
    """The sun is drawn as bitten as the words under it say, and the sky is dark to match."""
    if status.startswith("sun "):
        return

    percent = re.search(r"([\d.]+)%", status)
    said = 1 if status == "totality" else float(percent[1]) / 100 if percent else 0
    (sun,), moons = [[numbers(disk, "cx", "cy", "r") for disk in of_class(panel, body)] for body in ("sun", "moon")]
    drawn = sum(hidden_share(sun, moon) for moon in moons)
    assert abs(drawn - said) < 0.006, f"{where}: '{status}', but the drawn moon hides {drawn:.1%}"
    assert sun[1] + sun[2] < HORIZON + ROUNDING, f"{where}: '{status}', but the horizon cuts the drawn sun"

    (sky,) = of_class(panel, "sky")
    has_corona = any(use.get("href") == "#corona" for use in children(sky, "use"))
    assert has_corona == (status == "totality"), where
    color = children(sky, "rect")[0].get("fill")
    assert has_corona or all(moon.get("fill") == color for moon in of_class(sky, "moon")), f"{where}: the moon isn't a bite"
    blue = int(color[5:], 16)
    assert blue < 50 if said == 1 else blue < 120 if said > 0.9 else blue > 120 or said > 0.3, f"{where}: blue is {blue}"


def check_layout(drawing):
    """The layers of each globe lie on each other, a name is by its dot, and no panel hides another."""
    for side in ("near", "far"):
        assert len({group.get("transform") for group in of_class(drawing.svg, side)}) == 1

    (names,), dots = of_class(drawing.svg, "names"), drawing.dots()
    assert [text.text for text in names] == list(dots)
    for text in names:
        side, dot_x, dot_y = dots[text.text]
        left, top, scale = map(float, re.findall(r"[\d.]+", of_class(drawing.svg, side)[0].get("transform")))
        x, y, size = numbers(text, "x", "y", "font-size")
        assert abs(x - left - dot_x * scale) < size and abs(y - top - dot_y * scale) < size * 2, text.text

    _, _, width, height = map(float, drawing.svg.get("viewBox").split())
    boxes = []
    for caption in drawing.captions().values():
        x, y, scale = map(float, re.findall(r"[\d.]+", caption.get("transform")))
        right, bottom = x + BAR_WIDTH * scale, y + PANEL_HEIGHT * scale
        assert right <= width and bottom <= height
        assert not any(x < box[2] and box[0] < right and y < box[3] and box[1] < bottom for box in boxes)
        boxes.append((x, y, right, bottom))


def check_map(frame, dot, status, where):
    """A town's dot is in the daylight and in the shadow just when its panel says so."""
    side, x, y = dot
    is_up = not status.startswith("sun ")
    for layer, expected in [
        ("day", is_up),
        ("penumbra", is_up and status != "full sun"),
        ("core", status == "totality" or status.startswith("ring")),
    ]:
        outermost = of_class(of_class(frame, side)[0], layer)[:1]
        found = Shape(outermost[0]).has(x, y) if outermost else False
        assert found in (expected, None), f"{where}: '{status}', {layer} is {found}"


def check(world, *options):
    """Draws an eclipse, checks every frame, and returns what the panels ever said."""
    drawing = Drawing(world, *options)
    title, date = [text.text for text in children(drawing.svg, "text")[:2]]
    assert (title, date) == (f"The {drawing.kind} eclipse over {world['planet']['name']}", drawing.date)
    check_captions(drawing)
    check_layout(drawing)
    dots = drawing.dots()
    assert sorted(dots) == sorted(drawing.names), "every town is on one of the globes"

    instants = [drawing.instant(frame) for frame in drawing.frames]
    assert len(instants) == 200 and instants == sorted(instants)
    assert (instants[0], instants[-1]) == (drawing.first, drawing.last)

    assert all(seen.greatest in instants for seen in drawing.sightings.values() if seen.visits)

    said, saw_totality = set(), set()
    for frame, at in zip(drawing.frames, instants):
        panels = drawing.panels(frame)
        assert list(panels) == drawing.names and len(of_class(frame, "status")) == len(panels)
        for town in world["towns"]:
            name = town["name"]
            status = of_class(panels[name], "status")[0].text
            check_instant(drawing, town, panels[name], at)
            check_sky(panels[name], status, f"{name} at second {at}")
            check_map(frame, dots[name], status, f"{name} at second {at}")
            said.add(re.sub(r"(under )?[\d.]+% ", "", status))
            if status == "totality":
                saw_totality.add(name)

    credited = {name for name, seen in drawing.sightings.items() if seen.verdict.startswith("total for")}
    assert saw_totality == credited, "the list and the picture credit the same towns"

    # All of that goes for a still too, since it's the animation's poster frame by itself.
    animation = pathlib.Path("eclipse.svg").read_text()
    Drawing(world, "--still", *options)
    frames = list(re.finditer(r'^<g class="frame( poster)?"[^>]*>(.*?)</g>\n(?=<g class="frame|\n)', animation, re.M | re.S))
    (poster,) = [frame[2] for frame in frames if frame[1]]
    assert pathlib.Path("eclipse.svg").read_text() == animation[: frames[0].start()] + poster + animation[frames[-1].end() :]
    return said


said = check(ardra(), "--to", "200", "--top", "1")
assert {"totality", "covered", "full sun", "sun is down"} <= said

said = check(ardra(moon={"radius_km": 1100}), "--to", "200", "--top", "1")
assert "ring, covered" in said and "totality" not in said

# The track wraps around a planet that spins fast, and a vast moon darkens all of the day side.
for world in [ardra(planet={"day_hours": 4}, moon={"orbit_days": 150}), ardra(moon={"radius_km": 30000})]:
    assert "totality" in check(world, "--to", "200", "--top", "1")

# A moonlet's world is eclipsed by its giant, so only a hair of the shadow's rim ever crosses it.
giant = {"radius_km": 58_000, "orbit_radius_km": 1_200_000, "orbit_days": 15, "tilt_degrees": 10}
check(ardra(planet={"radius_km": 50}, moon=giant), "--to", "200", "--draw", "4")

# A near moon changes size in the sky, so Velmar's cover is 60.9% at its greatest, but reaches 61.2%.
near = {"radius_km": 2000, "orbit_radius_km": 15_000, "orbit_days": 2, "tilt_degrees": 30}
check(ardra(sun={"radius_km": 4e7}, moon=near), "--to", "1")
assert "60.9% covered at greatest" in pathlib.Path("eclipse.svg").read_text()

# A slow moon's eclipse lasts for days, so the towns go in and out of it. This is the runner-up, too.
check(ardra(planet={"day_hours": 5.55}, moon={"orbit_days": 250}), "--from", "99000", "--to", "100000", "--draw", "2")

# Two dozen towns fill a grid of panels, and see the eclipse from all sides.
world = ardra()
world["towns"] += [{"name": f"Town {n}", "latitude": n * 9 - 80, "longitude": n * 47 % 180 - 80} for n in range(18)]
check(world, "--to", "200")

# In the polar winter, the horizon cuts the sun all through an eclipse, and the captions say how deep it goes.
world = ardra() | {"wishes": []}
places = [(73.5, 180), (73, 150), (73, 190), (89, 180)]
world["towns"] = [{"name": f"Town {n}", "latitude": north, "longitude": east} for n, (north, east) in enumerate(places)]
rank = re.search(r"day 296: .* rank (\d)", run(world, "--from", "11", "--to", "11", "--still"))[1]
check(world, "--from", "11", "--to", "11", "--draw", rank)
for words in ("sun black on the horizon", "sun bitten on the horizon", "partial, 89.5% covered at greatest", "sees no eclipse"):
    assert f">{words}<" in pathlib.Path("eclipse.svg").read_text(), words

# A name is only ever text.
world = ardra(planet={"name": "</title><script>"})
world["towns"][2]["name"] = "Salt & \"Smoke\" <'n'> 東京"
check(world, "--to", "200", "--top", "1")
assert "<script" not in pathlib.Path("eclipse.svg").read_text()
