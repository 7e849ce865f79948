Ardra has 3 eclipses in year 1. Times are at longitude 0, on a 26-hour clock.
An eclipse is already under way as year 1 begins, and isn't listed.

Year 1, day 151: partial eclipse, rank 1 (0 of 1 wish points)
  shadow arrives 02:49:46, greatest 03:04:18, shadow leaves 03:18:49

Year 1, day 176: total eclipse, rank 2 (0 of 1 wish points)
  shadow arrives 00:41:44, greatest 03:25:47, shadow leaves 06:09:50

Year 1, day 326: partial eclipse, rank 3 (0 of 1 wish points)
  shadow arrives 04:46:03, greatest 06:30:25, shadow leaves 08:14:48

Drew rank 1 (year 1, day 151) in eclipse.svg.
