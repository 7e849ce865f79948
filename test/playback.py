#!/usr/bin/env python3
"""Plays the built program's SVG in Chromium, and checks that it shows one instant at a time."""
import json
import pathlib
import re

import browser
from reading import Drawing, ardra

FRAMES = 200
FRAME_MS = 120  # The loop takes 24 seconds.

# Sets every animation's clock, and lists the frames of which any map, clock or panel can be seen.
PAGE = """%s<script>
const frames = [...document.querySelectorAll(".frame")].map(frame => [...frame.children]);
const is_shown = part => part.checkVisibility({visibilityProperty: true, opacityProperty: true});
const shown = () => frames.flatMap((parts, index) =>
  parts.every(is_shown) ? [index] : parts.some(is_shown) ? [`part of ${index}`] : []);
const animations = document.getAnimations();
const playing = %s.map(time => {
  for (const animation of animations) animation.currentTime = time;
  return shown();
});
for (const animation of animations) animation.cancel();
const is_painted = name => {
  const style = getComputedStyle(document.querySelector("." + name));
  return style.display != "none" && style.opacity >= 0.1 && (style.fill != "none" || style.stroke != "none");
};
const unpainted = "day penumbra core band center-line town sun moon cursor".split(" ").filter(name => !is_painted(name));
document.body.textContent = JSON.stringify({playing, stopped: shown(), unpainted});
</script>"""

drawing = Drawing(ardra(), "--to", "200", "--top", "1")

# This much needs no browser: the frames take their turns evenly, in order, and fill the loop.
timings = [re.fullmatch(r"animation-duration:(.*)ms;animation-delay:(.*)ms", frame.get("style")) for frame in drawing.frames]
assert [float(timing[1]) for timing in timings] == [FRAMES * FRAME_MS] * FRAMES
delays = [float(timing[2]) for timing in timings]
assert all(abs(later - earlier - FRAME_MS) < 1e-6 for earlier, later in zip(delays, delays[1:])), delays
assert max(delays) <= 0, "no frame waits for its first turn"

# Each frame is tried at its first millisecond and its last, and a few are tried in later loops.
times = [index * FRAME_MS + offset for index in range(FRAMES) for offset in (0, FRAME_MS - 1)]
times += [24_000, 24_000 + 12_060, 100 * 24_000 - 1]
page = PAGE % (pathlib.Path("eclipse.svg").read_text(), json.dumps(times))
seen = browser.ask(page, or_skip="the delays are right, but there's no Chromium to play them")

assert not seen["unpainted"], f"the style sheet hides {seen['unpainted']}"
assert len(seen["playing"]) == len(times)
for time, shown in zip(times, seen["playing"]):
    assert shown == [time // FRAME_MS % FRAMES], f"at {time} ms, the browser shows the frames {shown}"

# A viewer that doesn't animate shows just the height of Velmar's eclipse.
assert [drawing.instant(drawing.frames[index]) for index in seen["stopped"]] == [drawing.seconds("14:55:37")]
