Ardra has 4 eclipses in year 180. Times are at longitude 0, on a 26-hour clock.

Year 180, day 144: total eclipse, rank 1 (1 of 3 wish points)
  shadow arrives 14:56:01, greatest 17:38:00, shadow leaves 20:19:58
  Velmar: total for 7m10s, at 20:08 local time, sun 3° up
    first touch 18:15:35, totality begins 19:12:39, greatest 19:16:14, totality ends 19:19:48, sunset 19:33:05

Drew rank 1 (year 180, day 144) in eclipse.svg.
