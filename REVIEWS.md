# Reviews

## 2027-01-09, at 33742f5
One bug, in the picture of an extreme world. I found none in the list, the ranks, staging or the saved files.

### Bug: under a very wide sun, the map shows totality where there is none
**Input.** Take examples/ardra.json. Set the sun's `radius_km` to 80000000, and the moon's `radius_km` to 23000, `orbit_radius_km` to 30000 and `tilt_degrees` to 90. Run it with `--to 1 --draw 9`, which draws year 1, day 193.

**The right answer.** No band and no core, on the map or in the key. The list and the title call this eclipse partial, no town is listed with more than 57.0% cover, and a separate model finds no totality or ring at 500,000 random places and times. NOTES.md says that the key names the band "by what's seen anywhere in it". And a town under the core should have totality or a ring in its panel, since the two show the same instant (rule 2).

**What it did.** It exited 0. The band covers nearly the whole planet, with all six towns, and the key says "band of totality". The black core is in 172 of the 200 frames. At `11:48:27+13d` it lies over Velmar and Highfold, whose panels say "full sun". `--still` has the same band.

**How far it goes.** That sun is 61° wide. I saw the fault only with suns at least 30° wide and a large or near moon, and in annular and total eclipses too. It was in 57 of 700 random worlds with suns 5° to 110° wide.

### For the owner to decide
The program does each of these as NOTES.md or README.md says, but each could mislead you.
1. **Should an eclipse that nobody sees always come last?** This is the open question in NOTES.md. With the example and `--from 4 --to 4`, rank 1 and the picture go to day 159, which no town sees, ahead of day 309, with 91.1% in Tamarind Bay. Far Anselm's wish for `nothing` gives it the point. That happens in 38 of years 1 to 200, searched one at a time. It's the useless picture of your ticket, but mending it breaks rule 6.
2. **Should an eclipse that's under way as year 1 begins be listed?** No search can list it, since its shadow arrives in year 0, and nothing warns of it. A world that leaves out its nodes and starts always has one. Set those three numbers to 0 in the example, add a town at latitude 0, longitude 180, and wish only for `total` there. That town is in totality for the first 7 minutes of year 1, but `--to 1` finds no eclipse that grants the wish.
3. **Should a ring's cover be the most that it reaches?** It's taken at the greatest moment, for wishes and ranks too. In the example, take out the wishes, and set the sun's `radius_km` to 30000000, and the moon's `radius_km` to 700, `orbit_radius_km` to 12000 and `orbit_days` to 2. On year 1, day 196, Saltgate is listed with 26.1%, though its ring reaches 30.1%.

Two smaller things, which NOTES.md doesn't say:
- The sun's height is printed to the nearest degree, but judged exactly. Wish only for `total` in Velmar with `min_sun_degrees` 44, and use `--stage Velmar --year 12 --day 100 --at 09:54`. It prints "sun 44° up", and then that the wish fails on `min_sun_degrees`.
- A still shows "the town with the most points wished on it", but wishes for `nothing` aren't counted there. That seems right.

### What I tried
- The 23 given cases, and all 100,000 years of the example, which took 19 s.
- 12,000 random worlds with 339,000 eclipses, as late as year 99,991. I recounted all their points and ranks. For three eclipses of each world, I compared the contacts, covers and missed views with my own model of the sky.
- The band, the core and the partial shadow against each town's entry and panel: in those worlds' stills, in about 1,400 more with 60 or 200 towns, and in every frame of over 700 animations. I looked at five stills in Chromium, and didn't play an animation.
- 3,000 random stagings, on the first and last days of years and across longitude 180. The 868 that succeeded were aimed right, kept the file's other values, and gave the same entry and picture in a plain search. The others blamed the horizon just when the sun was down.
- World files that are cut short, doubled or piped in, or have a byte-order mark, escaped keys or very long numbers. Names with markup, emoji, invisible characters or 5,000 letters.
- The ends of the ranges, no towns, bad times and days, outputs that can't be written or that nearly name the world file, staging a staged world, and four runs saving one picture at once.
