Ardra has 4 eclipses in year 125. Times are at longitude 0, on a 26-hour clock.

Year 125, day 298: total eclipse, rank 1 (5 of 15 wish points)
  shadow arrives 11:59:51, greatest 14:23:38, shadow leaves 16:47:24
  Velmar: total for 7m30s, at 15:47 local time, sun 26° up
    first touch 13:28:09, totality begins 14:51:52, greatest 14:55:37, totality ends 14:59:21, last touch 16:15:53

Drew rank 1 (year 125, day 298) in eclipse.svg.
