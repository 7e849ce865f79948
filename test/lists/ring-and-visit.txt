Ardra has 3 eclipses in year 52. Times are at longitude 0, on a 26-hour clock.

Year 52, day 141: annular eclipse, rank 1 (5 of 7 wish points)
  shadow arrives 10:57:14, greatest 13:36:26, shadow leaves 16:15:38
  Velmar: annular for 7m33s, 78.4% covered, at 15:25 local time, sun 56° up
    first touch 13:15:56, ring begins 14:29:32, greatest 14:33:18, ring ends 14:37:04, last touch 15:45:18

Drew rank 1 (year 52, day 141) in eclipse.svg.
