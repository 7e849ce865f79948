# Eclipse From Every Town

Finds the solar eclipses of an invented sun, planet and moon, says what each of your towns sees, and ranks the eclipses by your wishes. It draws one as an animated SVG: the shadow crosses the globe, beside a darkening sky for each town.

Build it with `stet release -o out/eclipse`. Then:

    out/eclipse examples/ardra.json --to 200 --top 1

    Ardra has 660 eclipses in years 1 to 200. Times are at longitude 0, on a 26-hour clock.

    Year 125, day 298: total eclipse, rank 1 (6 of 6 wish points)
      shadow arrives 11:59:51, greatest 14:23:38, shadow leaves 16:47:24
      Velmar: total for 7m30s, at 15:47 local time, sun 26° up
        first touch 13:28:09, totality begins 14:51:52, greatest 14:55:37, totality ends 14:59:21, last touch 16:15:53
      Oskerry: partial, 93.4% covered, at 13:23 local time, sun 24° up
        first touch 12:40:33, greatest 14:02:27, last touch 15:24:23
      ...

    Drew rank 1 (year 125, day 298) in eclipse.svg.

Open eclipse.svg in a browser to see it move. For one moment of the runner-up, to print:

    out/eclipse examples/ardra.json --to 200 --top 3 --draw 2 --still -o runner-up.svg

| Option | Meaning |
|-|-|
| `--from YEAR`, `--to YEAR` | The years to search, within 1 to 100,000. `--from` is 1 by default. |
| `--top N` | List only the best N, still in date order. Without it, every eclipse is listed. |
| `--draw RANK` | Draw this one, and not the best. |
| `--still` | Draw one moment, and not an animation. |
| `-o FILE` | Save the picture here, and not in eclipse.svg. An earlier picture is replaced. |

It exits with 2 for a mistake in the options or the world, and with 3 if the picture or the list couldn't be written. With six towns, a thousand years take a fraction of a second, and all 100,000 about 15 seconds and 450 MB.

## The world file
Start from [examples/ardra.json](examples/ardra.json). Days and years are the planet's own, and hours are ours. Tilts, nodes and starts are 0 if you leave them out.

| In | Field | Meaning |
|-|-|-|
| `sun` | `radius_km` | |
| `planet` | `name`, `radius_km`, `orbit_radius_km` | |
| | `day_hours` | Its spin, from noon to noon: 1 to 1,000. |
| | `year_days` | One orbit: 1 to 20,000. |
| | `tilt_degrees` | The tilt of its axis. Over 90, it spins backward. |
| | `start_degrees` | The season as year 1 begins: 0 is the northern spring equinox, and 90 midsummer. |
| `moon` | `radius_km`, `orbit_radius_km` | |
| | `orbit_days` | One orbit against the stars: 0.01 to 20,000. |
| | `tilt_degrees` | Its orbit's tilt from the planet's orbit. Over 90, it goes backward. |
| | `node_degrees` | Where it climbs through the planet's orbit, on the scale of the seasons. Eclipses come around that season and the opposite one. |
| | `start_degrees` | How far past that node it is as year 1 begins. |
| `towns` | `name`, `latitude`, `longitude` | In degrees, with north and east positive. |
| `wishes` | `town`, `sees` | `total`, `annular`, `partial` (and no more), `something` or `nothing`. |
| | `min_cover_percent`, `min_sun_degrees` | Optional: the least cover, and the sun's least height, at the town's greatest moment. |
| | `min_minutes` | Optional: the least unbroken length of the town's deepest phase, such as its totality. |
| | `weight` | The points for this wish. It's 1 by default. |

The eclipse with the most points ranks first. A tie goes to the one that's darker where you wished for an eclipse and brighter where you wished for none, and then to the earlier one. NOTES.md has the finer rules.

## What's proved, and what's tested
Proved:
- A town is credited with totality only if, in its sky as the program computes it, the moon's disk wholly covers the sun and the whole sun is above the horizon. That holds at its greatest moment, and at each second given for "totality begins" and "totality ends". The cover is 100% only when the sun is wholly covered.
- In the list that's handed to the printing code, each eclipse ends before the next begins, so none is there twice.
- A town's contact times never go backward, and all lie within the eclipse.
- Within a frame, the map's shadow and the sky panels are drawn from the same positions of the sun and the moon.
- An eclipse with more points never ranks below one with fewer. A wish for a total or a partial eclipse is only granted by that kind.

Only tested:
- The geometry, that no eclipse or contact is missed, that the contacts have the right names, and that each is right to the second. These are compared with a separate model of the shadow's cones, which looks at every second in dozens of odd worlds.
- Matching each town with its place and its wishes, adding up the points, the calendar, and the wording of the list.
- The drawing. A script reads every frame of several SVGs, and checks that a town's dot is in the shadow just when its panel says so. That a browser shows one frame at a time was only checked by hand, in Chromium.

Checked at run time: the ranges of all the input, that the bodies can't collide, and that the picture's file isn't the world file.
