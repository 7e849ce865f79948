# Reviews

## 2027-01-09, at 33742f5
One bug, in the picture of an extreme world. I found none in the list, the ranks, staging or the saved files.

### Bug: under a very wide sun, the map shows totality where there is none
**Input.** Take examples/ardra.json. Set the sun's `radius_km` to 80000000, and the moon's `radius_km` to 23000, `orbit_radius_km` to 30000 and `tilt_degrees` to 90. Run it with `--to 1 --draw 9`, which draws year 1, day 193.

**The right answer.** No band and no core, on the map or in the key. The list and the title call this eclipse partial, no town is listed with more than 57.0% cover, and a separate model finds no totality or ring at 500,000 random places and times. NOTES.md says that the key names the band "by what's seen anywhere in it". And a town under the core should have totality or a ring in its panel, since the two show the same instant (rule 2).

**What it did.** It exited 0. The band covers nearly the whole planet, with all six towns, and the key says "band of totality". The black core is in 172 of the 200 frames. At `11:48:27+13d` it lies over Velmar and Highfold, whose panels say "full sun". `--still` has the same band.

**How far it goes.** That sun is 61° wide. I saw the fault only with suns at least 30° wide and a large or near moon, and in annular and total eclipses too. It was in 57 of 700 random worlds with suns 5° to 110° wide.

### For the owner to decide
The program does each of these as NOTES.md or README.md says, but each could mislead you.
1. **Should an eclipse that nobody sees always come last?** This is the open question in NOTES.md. With the example and `--from 4 --to 4`, rank 1 and the picture go to day 159, which no town sees, ahead of day 309, with 91.1% in Tamarind Bay. Far Anselm's wish for `nothing` gives it the point. That happens in 38 of years 1 to 200, searched one at a time. It's the useless picture of your ticket, but mending it breaks rule 6.
2. **Should an eclipse that's under way as year 1 begins be listed?** No search can list it, since its shadow arrives in year 0, and nothing warns of it. A world that leaves out its nodes and starts always has one. Set those three numbers to 0 in the example, add a town at latitude 0, longitude 180, and wish only for `total` there. That town is in totality for the first 7 minutes of year 1, but `--to 1` finds no eclipse that grants the wish.
3. **Should a ring's cover be the most that it reaches?** It's taken at the greatest moment, for wishes and ranks too. In the example, take out the wishes, and set the sun's `radius_km` to 30000000, and the moon's `radius_km` to 700, `orbit_radius_km` to 12000 and `orbit_days` to 2. On year 1, day 196, Saltgate is listed with 26.1%, though its ring reaches 30.1%.

Two smaller things, which NOTES.md doesn't say:
- The sun's height is printed to the nearest degree, but judged exactly. Wish only for `total` in Velmar with `min_sun_degrees` 44, and use `--stage Velmar --year 12 --day 100 --at 09:54`. It prints "sun 44° up", and then that the wish fails on `min_sun_degrees`.
- A still shows "the town with the most points wished on it", but wishes for `nothing` aren't counted there. That seems right.

### What I tried
- The 23 given cases, and all 100,000 years of the example, which took 19 s.
- 12,000 random worlds with 339,000 eclipses, as late as year 99,991. I recounted all their points and ranks. For three eclipses of each world, I compared the contacts, covers and missed views with my own model of the sky.
- The band, the core and the partial shadow against each town's entry and panel: in those worlds' stills, in about 1,400 more with 60 or 200 towns, and in every frame of over 700 animations. I looked at five stills in Chromium, and didn't play an animation.
- 3,000 random stagings, on the first and last days of years and across longitude 180. The 868 that succeeded were aimed right, kept the file's other values, and gave the same entry and picture in a plain search. The others blamed the horizon just when the sun was down.
- World files that are cut short, doubled or piped in, or have a byte-order mark, escaped keys or very long numbers. Names with markup, emoji, invisible characters or 5,000 letters.
- The ends of the ranges, no towns, bad times and days, outputs that can't be written or that nearly name the world file, staging a staged world, and four runs saving one picture at once.

## 2027-01-09, at 80dbeb3
A second review of the same code, of what the first didn't try. One small bug, in the calendar. The bug above is still open.

### Bug: a year's length that's written to 14 places can put a leap day in the wrong year
**Input.** In examples/ardra.json, set `year_days` to 341.33333333333334, which is a third rounded up at 14 places, for a leap day in every third year. Run it with `--stage Velmar --year 3 --day 342`, and then with `--from 4 --to 4`.

**The right answer.** NOTES.md says that `year_days` is "added up exactly as written, to 14 places". Three such years are 1,024.00000000000002 days, so year 3 has 342 days. Year 4's eclipses then fall on days 132, 158 and 308, as they do with 341.3333333334 or 341.33333333333335.

**What it did.** It refused the staging with "--day is 342, but year 3 ends on day 341". The search exited 0, and gave days 133, 159 and 309. The dates in years 7 and 10 are a day late too, with no warning.

**How far it goes.** 365.33333333333334 also loses year 3's leap day. The numbers that I tried with 13 places or fewer were right.

### For the owner to decide
The program does each of these as NOTES.md or README.md says, but each could mislead you.
1. **Should a town "see nothing" when its sun goes black on the horizon?** A town only sees an eclipse while the whole sun is up, and in a polar winter the horizon can cut the sun for the whole eclipse. In the example, keep one town, at latitude 73.5, longitude 180, and wish only for `nothing` there. On year 11, day 296, about four fifths of its sun is up, and is wholly covered for 9 minutes. The town is left off the list, its caption says "sees no eclipse", and the wish is granted. The example itself has a milder case: on year 124, day 315, Far Anselm is "partial, 99.4% covered", though its setting sun is wholly covered for over two minutes. A word in the list would warn you, and break no rule.
2. **Should any visit of the shadow be able to grant a wish?** Only one visit is judged. In the example, set the moon's `orbit_days` to 300, `tilt_degrees` to 0.2 and `radius_km` to 2500. Wish only for `total` in Velmar, with `min_minutes` 60 and `min_sun_degrees` 72, and search year 2. The wish isn't granted, since the totality that's judged has the sun 71° up. But the next day's, from `11:19:15+11d`, lasts 63 minutes with the sun over 72° throughout.
3. **Should the map be readable when all the towns are in one country?** Move the example's other five towns, in order, to (35.5, 13), (33.5, 12.5), (35, 10.7), (34.1, 13.6) and (35.7, 11.8), all within 150 km of Velmar. With `--to 200 --still`, the six dots merge, and "Saltgate" is printed over "Velmar". The map can't show which towns are in the band, though the panels do.

### What I tried
- 6,000 searches and stagings in worlds that random numbers seldom give. Half had round numbers, such as tilts of 0, 90 and 180, towns on the poles, and a month equal to the day or the year. The rest had sizes from a meter to 10^13 km. None panicked, printed a NaN or took over 10 s.
- The whole map, on both globes, against my own model at a grid of points: the band, and in 25 frames the daylight, the partial shadow and the core. That was in 3,540 animations with suns up to 12° wide, and in seven eclipses that last from 4 to 304 days. The only differences were gaps in the band in five worlds whose moons move at over 140 km/s, which I put down to time being counted in whole seconds.
- The kind of each of 329,000 eclipses against what 60 towns see of it. No town saw a deeper kind than its eclipse was called.
- Worlds like Europa, Titan, Pluto and Mars, and planets of a red dwarf, a white dwarf and a pulsar, as stills in Chromium. It also painted 154 bitten suns, under moons up to 100,000 times as wide as the sun, and each was within a point of its panel's cover. I didn't play an animation.
- 300 towns in one region: all 88 with totality had a frame of it. With a wish for each town, a ten-year still took 4 s for 3,000 towns, and 37 s for 10,000.
- Outputs that reach the world file by a hard link, a symbolic link, `..` or standard input. A world that's deleted or replaced during a search, a full disk, a limit on a file's size, a closed output, and file names that aren't UTF-8. The world file was never harmed, and a save that was cut short kept the old picture.
- Repeated keys, nulls, wrong types, UTF-16, and pairs of names that are nearly the same. A release on four cores and a plain build on one gave the same list and picture for 3,000 years.
