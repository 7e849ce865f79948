# Eclipse From Every Town

Finds the solar eclipses of an invented sun, planet and moon, says what each of your towns sees, and ranks the eclipses by your wishes. It draws one as an animated SVG: the shadow crosses the globe, beside a darkening sky for each town. If your story fixes the date, it can [stage an eclipse](#staging-an-eclipse) there.

Build it with `stet release -o out/eclipse`. Then:

    out/eclipse examples/ardra.json --to 200 --top 1

    Ardra has 660 eclipses in years 1 to 200. Times are at longitude 0, on a 26-hour clock.

    Year 125, day 298: total eclipse, rank 1 (6 of 6 wish points)
      shadow arrives 11:59:51, greatest 14:23:38, shadow leaves 16:47:24
      Velmar: total for 7m30s, at 15:47 local time, sun 26° up
        first touch 13:28:09, totality begins 14:51:52, greatest 14:55:37, totality ends 14:59:21, last touch 16:15:53
      Oskerry: partial, 93.4% covered, at 13:23 local time, sun 24° up
        first touch 12:40:33, greatest 14:02:27, last touch 15:24:23
      ...

    Drew rank 1 (year 125, day 298) in eclipse.svg.

A town only counts as seeing an eclipse while its whole sun is up. If the eclipse goes deeper while the horizon cuts the sun, you're warned, after any lines of the town's own:

      Nordhavn: sun black on the horizon, not counted

The word is `bitten` for a partial eclipse, `ringed` for a ring and `black` for totality, even if the bite is under the ground. If that's all that the town has, its caption says so too. A warning changes no time, cover, point or rank.

An eclipse is dated by its shadow's arrival, and belongs to that year. A time on a later day is marked, as in `00:12:40+1d`. If an earlier one is still on the planet as your first year begins, a line under the heading says so, but it isn't counted, ranked or drawn.

Open eclipse.svg in a browser to see it move. For one moment of the runner-up, to print:

    out/eclipse examples/ardra.json --to 200 --top 3 --draw 2 --still -o runner-up.svg

A key under the map explains the marks that this eclipse has. Each town's name is beside its dot, and is set smaller if it's too long to fit. Where towns crowd together, as they easily do on the small globe of the far side, their dots and their names may overlap each other.

| Option | Meaning |
|-|-|
| `--from YEAR`, `--to YEAR` | The years to search, within 1 to 100,000. `--from` is 1 by default. |
| `--top N` | List only the best N, still in date order. Without it, every eclipse is listed. |
| `--draw RANK` | Draw this one, and not the best. |
| `--still` | Draw one moment, and not an animation. |
| `-o FILE` | Save the picture here, and not in eclipse.svg. An earlier picture is replaced. It can't be the world file, or where the list is printed. |

It exits with 2 for a mistake in the options or the world, and with 3 if the picture, the staged world or the list couldn't be written. For the example, a thousand years take a fraction of a second, and all 100,000 about 15 seconds and 500 MB. Both grow with the number of eclipses and towns, even with `--top`, so search fewer years if your moon eclipses the sun every day.

## Staging an eclipse
Name a town and a date, and the program chooses the moon's `node_degrees` and `start_degrees` for you:

    out/eclipse examples/ardra.json --stage Velmar --year 12 --day 100 --save staged.json

    Staged over Velmar in year 12, day 100, at 09:54 local time.
    Set the moon's node_degrees to 15.202324 and its start_degrees to 272.765381.
    This moves every other eclipse too. Times are at longitude 0, on a 26-hour clock.

    Year 12, day 100: total eclipse, rank 1 (6 of 6 wish points)
      shadow arrives 07:02:09, greatest 09:35:18, shadow leaves 12:08:27
      Velmar: total for 11m58s, at 09:54 local time, sun 44° up
      ...

    Drew rank 1 (year 12, day 100) in eclipse.svg.
    Saved the staged world in staged.json.

For each minute of that day, it aims the moon's center at the sun's as the town sees them, once with the moon climbing and once descending. The try with the most wish points wins, and a tie goes to the minute nearest noon. **Only tracks centered on the town are tried.** So one that passes to its side might grant more, and a wish for only a partial eclipse in that town will seldom be granted.

The entry and the picture are those of a plain search, here `staged.json --from 12 --to 12 --draw 1`. So the entry is dated by the shadow's arrival at longitude 0, perhaps on another day or in another year than you asked for, and is ranked among that year's eclipses. Each wish that isn't granted gets a line, which names the first of its fields that fails.

| Option | Meaning |
|-|-|
| `--stage TOWN` | One of your towns, whatever its case. |
| `--year YEAR`, `--day DAY` | The date by the town's local time. Both are needed. |
| `--at 08:15`, `--at 19:10-22:00` | The local time, or a range with both ends included. Without it, any minute will do. |
| `--save FILE` | Also save your world with the two numbers. An earlier file is replaced. It can't be the world file, the picture, or where the list is printed. |

`--still` and `-o` work as in a search, while `--from`, `--to`, `--top` and `--draw` are refused. If no try gives an eclipse, as when the sun is down or the moon's tilt can't reach, it says why, writes nothing and exits with 2.

The example takes a fraction of a second, and a day of 1,000 hours 5 to 15 seconds. The time grows with the minutes to try, the towns that have wishes, and the days that an eclipse lasts. With thousands of such towns, or eclipses that last for months, it can take minutes or more, so narrow `--at`.

## The world file
Start from [examples/ardra.json](examples/ardra.json). Days and years are the planet's own, and hours are ours. Tilts, nodes and starts are 0 if you leave them out.

| In | Field | Meaning |
|-|-|-|
| `sun` | `radius_km` | |
| `planet` | `name`, `radius_km`, `orbit_radius_km` | |
| | `day_hours` | Its spin, from noon to noon: 1 to 1,000. |
| | `year_days` | One orbit: 1 to 20,000. Its fraction gives leap days, and is exact to 14 places. |
| | `tilt_degrees` | The tilt of its axis. Over 90, it spins backward. |
| | `start_degrees` | The season as year 1 begins: 0 is the northern spring equinox, and 90 midsummer. |
| `moon` | `radius_km`, `orbit_radius_km` | |
| | `orbit_days` | One orbit against the stars: 0.01 to 20,000. |
| | `tilt_degrees` | Its orbit's tilt from the planet's orbit. Over 90, it goes backward. |
| | `node_degrees` | Where it climbs through the planet's orbit, on the scale of the seasons. Eclipses come around that season and the opposite one. |
| | `start_degrees` | How far past that node it is as year 1 begins. |
| `towns` | `name`, `latitude`, `longitude` | In degrees, with north and east positive. |
| `wishes` | `town`, `sees` | `total`, `annular`, `partial` (and no more), `something` or `nothing`. |
| | `min_cover_percent`, `min_sun_degrees` | Optional: the least cover, and the sun's least height, at the town's greatest moment. |
| | `min_minutes` | Optional: the least unbroken length of the phase that you wished for, such as totality. For `something`, it's the whole visit of the shadow, from first touch or sunrise to last touch or sunset. |
| | `weight` | The points for this wish. It's 1 by default. |

Eclipses are ranked by these, each of which breaks the ties of those above it:
1. The most wish points.
2. Being seen by any of your towns, with a wish or without, however slight the bite.
3. Being darker where you wished for an eclipse, and brighter where you wished for none.
4. The most cover in the darkest of all your towns, as it's listed, with totality as 100%.
5. The earlier date.

So the eclipses that nobody sees come last, unless you wish for `nothing` somewhere. They grant that wish, and stay ahead of any eclipse with fewer points. NOTES.md has the finer rules.

## What's proved, and what's tested
The proofs are about the sky as the program computes it, and about what it hands to the code that prints and draws. Computing that sky, printing and drawing are only tested. A town only counts as seeing an eclipse while the whole sun is above its horizon.

Proved:
- A town is credited with totality only if the moon's disk wholly covers the sun and the whole sun is above the horizon. That holds at its greatest moment, at "totality begins" and at "totality ends". A town is called "total", and its panel says "totality", just when that's so. The cover is 100% only when the sun is wholly covered.
- The list has every eclipse that the search found, or with `--top N` just those ranked N or better. Each ends before the next begins, so none is there twice. What a town sees is worked out from its own place.
- A town's contact times never go backward, and all lie within the eclipse.
- In each frame, the map's shadow, the clock and the panels are worked out for the same instant. A panel's sky and local time are for one town, and a caption tells what the town that it names sees, or is given that town's warning.
- No warning is made up: some second of the eclipse has its phase while the horizon cuts the sun.
- If a town is credited with totality or a ring, the band includes the shadow's core from that town's greatest moment. The core's shape is only tested, so it isn't proved that the band covers that town, or that it stays off the others.
- An eclipse's points are the weights of the wishes that it grants, and a wish is only granted by its own kind of eclipse. That it's granted whenever it should be is only tested.
- Whenever a wish for `total`, `annular` or `partial` is granted, the same wish for `something` is granted too.
- The ranks run from 1 with no gap or repeat, and follow the five steps above, so more points never rank lower. An eclipse that nobody sees only ranks ahead of one that's seen if you wished for `nothing` and it has more points. Working out the darkness of step 3 is only tested.
- The eclipse that's drawn has the rank that you asked for.
- A staged eclipse has the same times, points and rank as in a plain search of the staged world. That the saved file reads back as that world is only tested.
- Staging picks a try at a minute that you allowed, in which the town sees an eclipse at that second and the shadow arrives within the calendar. No other such try has more points, unless it was passed over. That a try is only passed over when a plain search of its year would be refused is only tested.
- No file is written until the program has found that it isn't your world file.
- A run that's refused for a mistake writes no file and prints no list.

The search skips ahead, by limits on how fast the sun, the moon and the horizon can move, and how sharply the disks can change course. Those limits are only tested, in 300 worlds of all sizes. If they hold, these are proved too:
- Every arrival of the shadow in your years is found, with its first second and its last. A search only gives up if the shadow stays for over a year. The same goes for the eclipse of each try, when you stage one.
- During each eclipse, no town's view is missed. A town is judged by the deepest phase that it sees at any second. That phase, and the shadow's visit around it, are each measured to the second.
- Every contact is found, with its right name, at the very second at which it happens.
- In the unbroken phase around a town's greatest moment, the moon never comes farther across the sun.
- A warning is for the deepest phase on the horizon, and there's one just when that's deeper than the credit that it's checked against.

Only tested:
- The geometry and the printed list. They're compared with a separate model of the shadow's cones, which looks at every second in dozens of odd worlds, as late as year 100,000.
- The calendar: how long each year is, and which seconds your years, days and local times stand for.
- Reading your options and your world, finding a town by its name, and the exit codes.
- Whether a town sees a ring, a partial eclipse or none at a given second.
- The share of the sun that's covered, how far the moon is across it at a given second, and which is judged of two equally deep phases.
- The greatest moment of an eclipse as a whole, and whether that's called total, annular or partial.
- A wish's minimums.
- The notice of an eclipse that's already under way.
- That a warning is for the town's own place and credit, has the right word, is printed in its place, and changes no rank.
- Staging's aim, its ties, its reasons for a refusal, and the field that a wish fails on. The aim is compared with the model of the cones in 400 worlds. In odd worlds, the choice is compared with a plain search of every try, and the entry and picture with a search of the saved file. That the saved file keeps your other values is tested too.
- The drawing. Scripts read every frame of several SVGs, and compare the captions, bars, cursors, local times, bitten suns, the map's shadow, the band and the center line with the list and with each other. The shadow's outline is checked for moons up to 100,000 times as wide as the planet, and under suns up to 160° wide.
- The key's marks, and whether it calls the band one of totality, of a ring or of both.
- That the moon is black in totality and otherwise only a bite, and that nothing shows under the ground. A script has Chromium paint the panels, if that's installed.
- That no town's name is cut off, or lies over a panel, the title, the clock or the key. A script has Chromium measure about 2,000 names, if that's installed. It has only been run with the font DejaVu Serif, and not with the first choice, Georgia, which is narrower. A name's height isn't limited, so dozens of accents stacked on one letter could still stick out.
- That the animation shows one frame at a time, in order. A script plays it in Chromium, and checks only the frames' delays if that isn't installed. No other browser has been tried.

Checked at run time: the ranges of all the input, that the bodies can't collide, that no two towns share a name, that each wish names a town, that the box for a name on the map is within the map's part of the page, that the picture doesn't go where the list does, that the staged world doesn't go where either does, and that a plain search finds the chosen try's eclipse with the same first and last second. Nothing proves that the program can't panic, or how long it takes.
