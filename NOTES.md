# Notes

## Rules that must always hold
1. A town is credited with totality only when the moon's disk wholly covers the sun above its horizon.
2. The sky panels and the map show the same instant.
3. Each eclipse is listed once, in date order.
4. Contact times are in sequence, and each is the very second at which it happens.
5. No eclipse in the span of years is missed, however slight, and no town's view of one.
6. In the unbroken phase around a town's greatest moment, the moon never comes farther across the sun.
7. Ranking drops no eclipse, and the ranks run from 1 with no gap or repeat. An eclipse that grants more wishes, by weight, never ranks below one that grants less.
8. Whenever a wish for `total`, `annular` or `partial` is granted, the same wish for `something` is granted too.
9. A warning changes no time, cover, point or rank.
10. A town that's credited with totality or a ring lies in the band on the map. The shadow's core lies only over places that have totality or a ring at that instant.
11. No town's name is cut off by the picture's edge, or lies over a panel.
12. A plain search of the staged world finds the very eclipse that was shown, with the same times, points and picture. A plain search of its year gives it the same rank.
13. No try that counts earns more wish points than the one chosen.
14. The world file is never overwritten.
15. A run that exits 2 writes nothing.

## Other rules that a user would notice
These are the ones that neither SPEC.md nor README.md gives.

### The world and its calendar
- Orbits and spin never change: the moon's node doesn't drift, light takes no time, and the periods needn't obey gravity.
- North is the pole from which the planet spins counterclockwise, so the sun always rises in the east.
- Time is counted in whole seconds, and a day is rounded to one. A phase that falls between two seconds isn't seen. A beginning is the first second of its phase, and an end is the last.
- Every year starts at midnight at longitude 0. `year_days` is added up exactly as written, so 365.333 isn't quite a leap day in every three years. Places past the 14th are rounded off, with a half going to the even digit.
- Local time is mean time, so the sun is highest at about half the day's length.
- Town names are matched whatever their case, and two towns can't share one.

### Eclipses, and what a town sees
- Eclipses of the moon don't count.
- An eclipse that arrives at the very first second of the years is listed, and gets no notice of being under way.
- A search in which the moon stays in front of the sun for more than a year is refused.
- The horizon is level, with no refraction. It cuts the sun from when the upper edge rises until the lower edge does, and the same at sunset. "Sunrise" and "sunset" are when the lower edge is on it, and stand in for a first or last touch that it hides. A town whose sun is bitten only while it's cut sees nothing, though its panel shows the bite. Its warning only looks at the seconds from the shadow's arrival on the planet to its leaving.
- A town's greatest moment is when the moon's edge has come farthest across the sun, within its deepest phase. That of an eclipse as a whole is when the moon's center is nearest the sun's, from the planet's center. In both, a tie goes to the earlier second.
- An eclipse as a whole is called total, annular or partial by the best place at its greatest moment, of those where the whole sun is up. So a town near the end of a total eclipse's track may see a ring.
- A town's cover and the height of its sun are those of its greatest moment, in the list and for any kind of wish. That goes for a ring too, though a near moon may hide more at another moment. Cover is a share of the sun's area, taking the disks as flat, and is rounded down to 0.1%. The height is printed to the nearest degree, but judged exactly, so "sun 44° up" may fail a minimum of 44.
- A town that the shadow visits more than once gets contacts for each visit. It and its wishes are judged on the deepest alone, which holds its greatest moment. Visits aren't added together, and another doesn't stand in for that one, even if it's longer or would grant the wish.
- A wish's length counts both its first second and its last. Meeting a minimum exactly is enough.
- A town that sees nothing is left out of the list, unless it has a warning, but keeps its panel.

### The picture
- If there's no eclipse, no picture is written, and the command still succeeds.
- The animation loops in 24 seconds, and slows around each town's totality or ring. With more than 39 towns, only the 39 darkest are sure of a frame at their greatest moment.
- A still shows the greatest moment in the town with the most points wished on it, of those that see the eclipse, or else in the darkest town. A wish for `nothing` doesn't count toward that.
- The band and its center line stop where the horizon starts to cut the sun. A track that winds around the planet many times is drawn coarsely, and may have gaps between the towns.
- The key is clear of the globes and the panels. It has those of the partial shadow, the core, the band and the center line that the map shows at any time in this eclipse, so a still has the same key as the animation. It calls the band one of totality, of a ring or of both, by what's seen anywhere in it.
- On both globes, a name is clear of the title, the clock and the key, and is only set smaller if it fits on no side of its dot. A caption or a title that's too long is set smaller too. A name with any character beyond the common Latin letters is stretched or squeezed to a set width, since its font can't be known.
- A panel is a close-up with the zenith at the top. The disks are true to scale, but the sun's height is only true when it's near the horizon. The roofs and the stars are made up.
- Until the sun is wholly covered, only the moon's bite shows, though the moon hides any stars behind it. Then the moon is black all over, even if the horizon cuts the sun.

### Staging
- Dates change at longitude 180, which counts as east, so longitude -209 is 151 east and -180 is 180 east.
- A time for `--at` is hours, a colon and two digits of minutes, so 8:15 will do for 08:15. If the day ends partway through a minute, that minute is still on the clock.
- A try's two numbers are rounded to the nearest six decimals, at least 0 and under 360, before it's judged.
- A try counts only if the town sees an eclipse at the very second that's aimed at, and the shadow arrives within years 1 to 100,000. So a minute just before sunrise doesn't count, even if the town would see the end of that eclipse. Nor does a try count if a plain search of its year would be refused, as when another eclipse of that year lasts for over a year. The next best is then chosen.
- Of tries with equal points that are equally near noon, the earlier minute wins, and then the climbing moon. Darkness breaks no tie there, though it still does in the rank.
- If no try counts, the reason is that of the try that got furthest: the horizon, then the moon's tilt, then the rounding, then a shadow that stays for over a year, then the calendar's ends. A tilt of 0 or 180 never reaches.

### Files
- `--save` keeps every other number's digits and the order of the fields, and adds no default.
- The picture can share a terminal or /dev/null with the list, but the staged world can't share even those with another output. The program looks at where the list is printed only to keep the two out of it.
- The picture is saved first, then the staged world, and then the list is printed. If one can't be written, the rest aren't tried.
- On a disk that ignores case, `--save Eclipse.svg` can't be told from a picture that doesn't exist yet. The picture is then saved and kept, and the command exits 3.
