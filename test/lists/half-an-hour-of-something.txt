Ardra has 36 eclipses in years 120 to 130. Times are at longitude 0, on a 26-hour clock.

Year 122, day 146: total eclipse, rank 2 (1 of 1 wish points)
  shadow arrives 14:30:16, greatest 17:04:57, shadow leaves 19:39:37
  Velmar: partial, 56.0% covered, at 19:37 local time, sun 9° up
    first touch 17:48:19, greatest 18:45:49, sunset 19:34:48

Year 125, day 298: total eclipse, rank 1 (1 of 1 wish points)
  shadow arrives 11:59:51, greatest 14:23:38, shadow leaves 16:47:24
  Velmar: total for 7m30s, at 15:47 local time, sun 26° up
    first touch 13:28:09, totality begins 14:51:52, greatest 14:55:37, totality ends 14:59:21, last touch 16:15:53

Drew rank 1 (year 125, day 298) in eclipse.svg.
