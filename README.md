# Eclipse From Every Town

This program is for a novelist who needs an eclipse that's total in one city and partial in another. You describe an invented sun, planet and moon, say where your towns are, and wish for what each should see. It finds the solar eclipses, says what each town sees of them, and ranks them by your wishes. Then it draws the best as an animation, in which the shadow crosses the globe beside a darkening sky for each town.

## Your first eclipse
In this folder, build the program. The first build takes a few minutes, since it also runs the proofs and the tests.

    stet release -o out/eclipse

The example world, Ardra, wishes for totality in Velmar, a partial eclipse in Oskerry and none in Far Anselm. This command searches its first 200 years, and lists only the best eclipse:

    out/eclipse examples/ardra.json --to 200 --top 1

It prints:

    Ardra has 660 eclipses in years 1 to 200. Times are at longitude 0, on a 26-hour clock.

    Year 125, day 298: total eclipse, rank 1 (6 of 6 wish points)
      shadow arrives 11:59:51, greatest 14:23:38, shadow leaves 16:47:24
      Velmar: total for 7m30s, at 15:47 local time, sun 26° up
        first touch 13:28:09, totality begins 14:51:52, greatest 14:55:37, totality ends 14:59:21, last touch 16:15:53
      Oskerry: partial, 93.4% covered, at 13:23 local time, sun 24° up
        first touch 12:40:33, greatest 14:02:27, last touch 15:24:23
      Tamarind Bay: partial, 39.6% covered, at 18:36 local time, sun 7° up
        first touch 14:52:21, greatest 15:51:50, sunset 16:21:17
      Highfold: partial, 53.0% covered, at 18:14 local time, sun 0° up
        first touch 14:10:47, greatest 14:50:24, sunset 14:50:24
      Saltgate: partial, 42.1% covered, at 11:50 local time, sun 49° up
        first touch 12:32:13, greatest 13:47:51, last touch 15:07:53

    Drew rank 1 (year 125, day 298) in eclipse.svg.

Far Anselm is left out because it sees nothing. Now open eclipse.svg in a browser to watch the eclipse.

## Describing your world
Copy [examples/ardra.json](examples/ardra.json), and change it to suit your story. Days and years are the planet's own, and hours are ours. Tilts, nodes and starts are 0 if you leave them out.

| In | Field | Meaning |
|-|-|-|
| `sun` | `radius_km` | The sun's size. |
| `planet` | `name`, `radius_km`, `orbit_radius_km` | Its name, its size and its distance from the sun's center. |
| | `day_hours` | Its spin, from noon to noon: 1 to 1,000. |
| | `year_days` | One orbit: 1 to 20,000. Its fraction gives leap days, and is exact to 14 places. |
| | `tilt_degrees` | The tilt of its axis. Over 90, it spins backward. |
| | `start_degrees` | The season as year 1 begins: 0 is the northern spring equinox, and 90 midsummer. |
| `moon` | `radius_km`, `orbit_radius_km` | Its size, and its distance from the planet's center. |
| | `orbit_days` | One orbit against the stars: 0.01 to 20,000. |
| | `tilt_degrees` | Its orbit's tilt from the planet's orbit. Over 90, it goes backward. |
| | `node_degrees` | Where it climbs through the planet's orbit, on the scale of the seasons. Eclipses come around that season and the opposite one. |
| | `start_degrees` | How far past that node it is as year 1 begins. |
| `towns` | `name`, `latitude`, `longitude` | In degrees, with north and east positive. |
| `wishes` | `town`, `sees` | `total`, `annular`, `partial` (and no more), `something` or `nothing`. |
| | `min_cover_percent`, `min_sun_degrees` | Optional: the least cover, and the sun's least height, at the town's greatest moment. |
| | `min_minutes` | Optional: the least unbroken length of the phase that you wished for, such as totality. For `something`, it's the whole visit of the shadow, from first touch or sunrise to last touch or sunset. |
| | `weight` | The points for this wish. It's 1 by default. |

## Searching
Give the world file, and then any of these options. Only `--to` is needed.

| Option | Meaning |
|-|-|
| `--from YEAR`, `--to YEAR` | The years to search, within 1 to 100,000. `--from` is 1 by default. |
| `--top N` | List only the best N, still in date order. Without it, every eclipse is listed. |
| `--draw RANK` | Draw this one, and not the best. |
| `--still` | Draw one moment, and not an animation. |
| `-o FILE` | Save the picture here, and not in eclipse.svg. An earlier picture is replaced. It can't be the world file, or where the list is printed. |

For the example, a thousand years take a fraction of a second, and all 100,000 take 15 to 30 seconds and 500 MB. Both grow with the number of eclipses and towns, even with `--top`, so search fewer years if your moon eclipses the sun every day.

The program exits with 2 for a mistake in the options or the world, and with 3 if the picture, the staged world or the list couldn't be written.

### The ranks
The list is in date order, and gives each eclipse's rank. Eclipses are ranked by these, each of which breaks the ties of those above it:
1. The most wish points.
2. Being seen by any of your towns, with a wish or without, however slight the bite.
3. Being darker where you wished for an eclipse, and brighter where you wished for none.
4. The most cover in the darkest of all your towns, as it's listed, with totality as 100%.
5. The earlier date.

So the eclipses that nobody sees come last, unless you wish for `nothing` somewhere. They grant that wish, and stay ahead of any eclipse with fewer points.

### The picture
A key under the map explains the marks that this eclipse has. Each town's name is beside its dot, and is set smaller if it's too long to fit. Where towns crowd together, as they easily do on the small globe of the far side, their dots and their names may overlap each other.

This command draws one moment of the runner-up, which suits a printed page:

    out/eclipse examples/ardra.json --to 200 --top 3 --draw 2 --still -o runner-up.svg

### Dates, and the horizon
An eclipse is dated by its shadow's arrival, and belongs to that year. A time on a later day is marked, as in `00:12:40+1d`. If an earlier eclipse is still on the planet as your first year begins, a line under the heading says so, but it isn't counted, ranked or drawn.

A town only counts as seeing an eclipse while its whole sun is up. If the eclipse goes deeper while the horizon cuts the sun, you get a warning after any lines of the town's own. Year 124 of the example has this one:

      Far Anselm: sun black on the horizon, not counted

The word is `bitten` for a partial eclipse, `ringed` for a ring and `black` for totality, even if the bite is under the ground. If that's all that the town has, its caption says so too. A warning changes no time, cover, point or rank.

[NOTES.md](NOTES.md) has the finer rules.

## Staging an eclipse
If your story fixes the date, name it and a town. The program then chooses the moon's `node_degrees` and `start_degrees` for you:

    out/eclipse examples/ardra.json --stage Velmar --year 12 --day 100 --save staged.json

It prints:

    Staged over Velmar in year 12, day 100, at 09:54 local time.
    Set the moon's node_degrees to 15.202324 and its start_degrees to 272.765381.
    This moves every other eclipse too. Times are at longitude 0, on a 26-hour clock.

    Year 12, day 100: total eclipse, rank 1 (6 of 6 wish points)
      shadow arrives 07:02:09, greatest 09:35:18, shadow leaves 12:08:27
      Velmar: total for 11m58s, at 09:54 local time, sun 44° up
        first touch 07:47:47, totality begins 08:56:03, greatest 09:02:00, totality ends 09:08:00, last touch 10:22:36
      Oskerry: partial, 60.0% covered, at 08:33 local time, sun 26° up
        first touch 08:10:39, greatest 09:12:01, last touch 10:17:13
      Tamarind Bay: partial, 4.7% covered, at 11:38 local time, sun 73° up
        first touch 08:14:24, greatest 08:53:58, last touch 09:35:06
      Highfold: partial, 64.4% covered, at 13:29 local time, sun 57° up
        first touch 08:46:05, greatest 10:05:21, last touch 11:24:30
      Saltgate: partial, 96.7% covered, at 06:23 local time, sun 3° up
        sunrise 08:07:17, greatest 08:20:36, last touch 09:22:19

    Drew rank 1 (year 12, day 100) in eclipse.svg.
    Saved the staged world in staged.json.

For each minute of that day, it aims the moon's center at the sun's as the town sees them, once with the moon climbing and once descending. The try with the most wish points wins, and a tie goes to the minute nearest noon. **Only tracks centered on the town are tried.** So one that passes to its side might grant more, and a wish for only a partial eclipse in that town will seldom be granted.

The entry and the picture are those of a plain search, here `staged.json --from 12 --to 12 --draw 1`. So the entry is dated by the shadow's arrival at longitude 0, perhaps on another day or in another year than you asked for, and is ranked among that year's eclipses. Each wish that isn't granted gets a line, which names the first of its fields that fails.

| Option | Meaning |
|-|-|
| `--stage TOWN` | One of your towns, whatever its case. |
| `--year YEAR`, `--day DAY` | The date by the town's local time. Both are needed. |
| `--at 08:15`, `--at 19:10-22:00` | The local time, or a range with both ends included. Without it, any minute will do. |
| `--save FILE` | Also save your world with the two numbers. An earlier file is replaced. It can't be the world file, the picture, or where the list is printed. |

`--still` and `-o` work as in a search, while `--from`, `--to`, `--top` and `--draw` are refused. If no try gives an eclipse, as when the sun is down or the moon's tilt can't reach, it says why, writes nothing and exits with 2.

The example takes a fraction of a second, and a day of 1,000 hours takes 3 to 15 seconds. The time grows with the minutes to try, the towns that have wishes, and the days that an eclipse lasts. With thousands of such towns, or eclipses that last for months, it can take minutes or more, so narrow `--at`.

## What's proved, and what's only tested
The proofs cover the reasoning from the sky to the list: what a town is credited with, how eclipses are ranked, and what's handed to the code that prints and draws. They take the sky as the program computes it. The geometry, the printing and the drawing are only tested.

### Proved
- **Totality.** A town is credited with totality only if the moon wholly covers the sun and the whole sun is up. That holds at its greatest moment, and as totality begins and ends. The list says "total" and a panel says "totality" just when that's so, and a cover is 100% only when the sun is wholly covered.
- **The list.** It has every eclipse that the search found, or with `--top N` just those ranked N or better. Each ends before the next begins, so none is there twice. What a town sees is worked out from its own place, and its contact times never go backward or leave the eclipse.
- **Wishes.** An eclipse's points are the weights of the wishes that it grants, and only the kind of eclipse that you wished for can grant one. Whatever grants a wish for `total`, `annular` or `partial` also grants the same wish for `something`.
- **Ranks.** They run from 1 with no gap or repeat, and follow the five steps above, so more points never rank lower. An eclipse that nobody sees only ranks ahead of one that's seen if you wished for `nothing` and it has more points.
- **Warnings.** None is made up: at some second of the eclipse, the sun has that phase while the horizon cuts it.
- **The picture.** In a search, it's of the rank that you asked for. In each frame, the map's shadow, the clock and the panels are worked out for the same instant. A panel's sky and local time are for one town, and a caption is given the view and the warning of the town that it names. If a town is credited with totality or a ring, the band includes whatever core the shadow has at that town's greatest moment.
- **Staging.** The chosen try is at a minute that you allowed, the town sees an eclipse at that second, and the shadow arrives within the calendar. No other such try has more points, unless it was passed over. The staged eclipse has the same times, points and rank as in a plain search of the staged world.
- **Your files.** No file is written until the program has found that it isn't your world file. A run that's refused for a mistake writes no file and prints no list.

### Proved, if the speed limits hold
The search skips ahead, by limits on how fast the sun, the moon and the horizon can move, and how sharply they can change course. The limits themselves are only tested, in hundreds of worlds of all sizes. If they hold, then so does this:
- **No eclipse is missed.** Every arrival of the shadow in your years is found, with its first second and its last, and so is the eclipse of each try that you stage. A search only gives up if the shadow stays for over a year.
- **No town's view is missed.** A town is judged by the deepest phase that it sees at any second. That phase, the shadow's visit around it and every contact are found to the second, and each contact has its right name. In the unbroken phase around the greatest moment, the moon never comes farther across the sun.
- **No warning is missed.** There's one just when the sun on the horizon is in a deeper phase than the credit that it's checked against, and it's for the deepest.

### Only tested
- **The sky.** The geometry and the printed list are compared with a separate model of the shadow's cones, which looks at every second in dozens of odd worlds, as late as year 100,000. Tests also cover whether a town sees a ring, a partial eclipse or none at a given second, how much of the sun is covered, how far the moon is across it, and which is judged of two equally deep phases. They cover the greatest moment of an eclipse as a whole too, and whether that's called total, annular or partial.
- **Input and dates.** This covers reading your options and your world, finding a town by its name, the exit codes, the calendar and local times, and the notice of an eclipse that's under way.
- **Wishes and warnings.** Tests check a wish's minimums, that it's granted whenever it should be, and the darkness of step 3 of the ranks. They check that a warning in the list is for the town's own place and credit, and that a warning has the right word, is printed in its place and changes no rank.
- **Staging.** The aim is compared with the model in 400 worlds, and the choice with a plain search of every try. Tests also cover the ties, the reasons for a refusal, the field that a wish fails on, and that a try is only passed over when a search of its year would be refused. They check that the saved file reads back as the staged world, keeps your other values, and gives the same entry and picture.
- **The drawing.** Scripts read every frame of several pictures, and compare the map, the key and the panels with the list and with each other. That's what shows that the band covers the right towns and stays off the others. The shadow's outline is checked for moons up to 100,000 times as wide as the planet, and under suns up to 160° wide.
- **How it looks in a browser.** If Chromium is installed, scripts have it play the animation, paint the panels, and check that none of about 2,000 names is cut off or lies over a panel, the title, the clock or the key. No other browser has been tried. The only font that's been measured is DejaVu Serif, and not the first choice, Georgia, which is narrower. Dozens of accents stacked on one letter could still stick out.

### Checked on every run
The program checks the ranges of all its input, that the bodies can't collide, that no two towns share a name, and that each wish names a town. It checks that no output would spoil another, that each name's box on the map stays in the map's part of the page, and that a plain search finds the staged eclipse with the same first and last second. Nothing proves that the program can't panic, or how long it takes.

## Working on the program
`stet test` runs the tests, and `.ci/run` runs the proofs and the scripts too. Each module in src/ begins by saying what it's for, and its tests are beside it.

| To change | Start at |
|-|-|
| The options, or the files that are written | options.stet and main.stet |
| The world file, or the calendar | world.stet and calendar.stet |
| The geometry | sky.stet, view.stet and speed_limits.stet |
| Finding eclipses, and what a town sees | search.stet, sighting.stet and horizon.stet |
| Points, ranks or staging | wishes.stet, scoring.stet, almanac.stet and staging.stet |
| The list, or the picture | report.stet and picture.stet |

The tests in src/command/ run the whole command, and compare its lists with those in test/lists/. The scripts in test/ try the built program.
