# Notes

## Open questions about the spec
None.

## Rules that must always hold
1. A town is credited with totality only when the moon's disk wholly covers the sun above its horizon.
2. The sky panels and the map show the same instant.
3. Each eclipse is listed once, in date order.
4. Contact times are in sequence, and each is the very second at which it happens.
5. No eclipse in my span of years is missed, however slight, and no town's view of one.
6. An eclipse that grants more of my wishes, by weight, never ranks below one that grants less.
7. My world file is never overwritten.
8. A town that's credited with totality or a ring lies in the band on the map.
9. Whenever a wish for `total`, `annular` or `partial` is granted, the same wish for `something` is granted too.
10. No town's name is cut off by the picture's edge, or lies over a panel.
11. A plain search of the staged world finds the very eclipse that I was shown, with the same times, points and picture. A plain search of its year gives it the same rank.
12. No try that counts earns more wish points than the one chosen.
13. A run that exits 2 writes nothing.
14. Ranking drops no eclipse, and the ranks run from 1 with no gap or repeat.
15. The shadow's core lies only over places that have totality or a ring at that instant.
16. A warning changes no time, cover, point or rank.
17. In the unbroken phase around a town's greatest moment, the moon never comes farther across the sun.

## Other rules that a user would notice
- A town sees an eclipse of any kind only while the whole sun is above its level horizon, with no refraction. A town whose sun is bitten only while the horizon cuts it sees nothing, though its panel shows the bite and it gets a warning.
- The horizon cuts the sun from when its upper edge rises until its lower edge does, and the same at sunset. A warning only looks at the seconds from the shadow's arrival on the planet to its leaving.
- A wish's least cover and least height of the sun are judged at the town's greatest moment, whatever it wishes for. The height is printed to the nearest degree, but judged exactly, so "sun 44° up" may fail a minimum of 44.
- A wish is judged on one visit of the shadow, the one that holds the town's greatest moment, even if another would grant it.
- A wish for `something` measures the visit that holds the town's greatest moment, counting its first second and its last. Visits aren't added together, and a longer one doesn't stand in for it. Meeting a minimum exactly is enough.
- Points come first, so an eclipse that no town sees stays ahead of a seen one with fewer. Only a wish for `nothing` can earn it any.
- Of eclipses with equal points, one that some town sees ranks before one that none does. Any town counts, with a wish or without, even if its cover is under 0.1%.
- A tie that's left after that, and after the darkness in the wished towns, goes to the most cover in any one town, and then to the earlier eclipse. That's the cover as it's listed, with totality as 100%.
- The list is in date order, and each entry carries its rank. Eclipses of the moon don't count.
- Every eclipse is held in memory, so thousands of years of daily eclipses are out of reach. README.md's warning is enough.
- The program looks at where the list is printed, only to keep the picture and the staged world out of it.
- Orbits and spin never change: the moon's node doesn't drift, light takes no time, and the periods needn't obey gravity.
- Time is counted in whole seconds, and a day is rounded to one. A phase that falls between two seconds isn't seen.
- Every year starts at midnight at longitude 0, so a fraction in `year_days` gives leap days. It's added up exactly as written, to 14 places, so 365.333 isn't quite a leap day in every three years. Any further places are rounded off, with a half going to the even digit.
- An eclipse is dated by the shadow's arrival, and belongs to the search only if that's within its years. One that arrives at their very first second is listed, and gets no notice of being under way. A time on a later day is marked, as in `00:12:40+1d`.
- Local time is mean time, so the sun is highest at about half the day's length.
- A beginning is the first second of its phase, and an end is the last.
- "Sunrise" and "sunset" are when the sun's lower edge is on the horizon. They stand in for a first or last touch that the horizon hides.
- North is the pole from which the planet spins counterclockwise, so the sun always rises in the east.
- The greatest moment of an eclipse as a whole is when the moon's center is nearest the sun's, from the planet's center. Here and in a town, a tie goes to the earlier second.
- An eclipse as a whole is called total, annular or partial by the best place at its greatest moment, of those where the whole sun is up. So a town near the end of a total eclipse's track may see a ring.
- A town's greatest moment is when the moon's edge has come farthest across the sun, within its deepest phase. Its cover is given and judged for that moment, a ring's too, though a near moon may hide more at another.
- A town that the shadow visits more than once gets contacts for each visit, and is judged by the deepest. Towns that see nothing are left out of the list, unless they have a warning, but keep their panels.
- Cover is a share of the sun's area, taking the disks as flat, and is rounded down to 0.1%.
- Town names are matched whatever their case, and two towns can't share one.
- A search in which the moon stays in front of the sun for more than a year is refused.
- If there's no eclipse, no picture is written, and the command still succeeds.
- The animation loops in 24 seconds, and slows around each town's totality or ring. With more than 39 towns, only the 39 darkest are sure of a frame at their greatest moment.
- The band and its center line stop where the horizon starts to cut the sun. A track that winds around the planet many times is drawn coarsely, and may have gaps between the towns.
- The key is clear of the globes and the panels. It has those of the partial shadow, the core, the band and the center line that the map shows at any time in this eclipse, so a still has the same key as the animation. It calls the band one of totality, of a ring or of both, by what's seen anywhere in it.
- A still shows the greatest moment in the town with the most points wished on it, of those that see the eclipse, or else in the darkest town. A wish for `nothing` doesn't count toward that.
- On both globes, a name is beside its dot, and clear of the title, the clock and the key. It's only set smaller if it fits on no side of its dot. A caption or a title that's too long is set smaller too. Where towns crowd together, their dots and their names may overlap.
- A name with any character beyond the common Latin letters is stretched or squeezed to a set width, since its font can't be known.
- A panel is a close-up with the zenith at the top. The disks are true to scale, but the sun's height is only true when it's near the horizon. The roofs and the stars are made up.
- Until the sun is wholly covered, only the moon's bite shows, though the moon hides any stars behind it. Then the moon is black all over, even if the horizon cuts the sun.
- A staged date is the town's own. Dates change at longitude 180, which counts as east, so longitude -209 is 151 east and -180 is 180 east.
- A time for `--at` is hours, a colon and two digits of minutes, so 8:15 will do for 08:15. If the day ends partway through a minute, that minute is still on the clock.
- A try's two numbers are rounded to the nearest six decimals, at least 0 and under 360, before it's judged. It counts only if the town sees an eclipse at the very second that's aimed at, and the shadow arrives within years 1 to 100,000. So a minute just before sunrise doesn't count, even if the town would see the end of that eclipse.
- A try doesn't count if a plain search of its year would be refused, as when another eclipse of that year lasts for over a year. The next best is chosen.
- Of tries with equal points, the minute nearest local noon (half the day's length) wins, then the earlier minute, then the climbing moon. Darkness breaks no tie there, though it still does in the rank.
- If no try counts, the reason is that of the try that got furthest: the horizon, then the moon's tilt, then the rounding, then a shadow that stays for over a year, then the calendar's ends. A tilt of 0 or 180 never reaches.
- `--save` keeps every other number's digits and the order of the fields, and adds no default. Unlike the picture, the staged world can't share even a terminal or /dev/null with another output.
- The picture is saved first, then the staged world, and then the list is printed. If one can't be written, the rest aren't tried.
- On a disk that ignores case, `--save Eclipse.svg` can't be told from a picture that doesn't exist yet. The picture is then saved and kept, and the command exits 3.
