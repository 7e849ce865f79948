Ardra has 4 eclipses in year 158. Times are at longitude 0, on a 26-hour clock.

Year 158, day 120: partial eclipse, rank 1 (1 of 1 wish points)
  shadow arrives 23:45:02, greatest 25:09:03, shadow leaves 00:33:03+1d

Year 158, day 145: total eclipse, rank 2 (1 of 1 wish points)
  shadow arrives 22:53:21, greatest 25:30:19, shadow leaves 02:07:17+1d
  Northwatch: sun bitten on the horizon, not counted

Year 158, day 296: total eclipse, rank 3 (1 of 1 wish points)
  shadow arrives 00:27:21, greatest 02:35:04, shadow leaves 04:42:48

Year 158, day 321: total eclipse, rank 4 (1 of 1 wish points)
  shadow arrives 00:39:18, greatest 02:56:12, shadow leaves 05:13:05

Drew rank 1 (year 158, day 120) in eclipse.svg.
