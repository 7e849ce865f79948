Ardra has 4 eclipses in year 3. Times are at longitude 0, on a 26-hour clock.

Year 3, day 124: partial eclipse, rank 1 (1 of 6 wish points)
  shadow arrives 19:22:49, greatest 21:23:53, shadow leaves 23:24:56

Drew rank 1 (year 3, day 124) in eclipse.svg.
