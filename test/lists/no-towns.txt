Ardra has 3 eclipses in year 4. Times are at longitude 0, on a 26-hour clock.

Year 4, day 132: total eclipse, rank 1
  shadow arrives 25:01:20, greatest 01:43:28+1d, shadow leaves 04:25:36+1d

Year 4, day 158: partial eclipse, rank 2
  shadow arrives 01:13:38, greatest 02:04:11, shadow leaves 02:54:43

Year 4, day 308: total eclipse, rank 3
  shadow arrives 02:16:15, greatest 05:04:23, shadow leaves 07:52:31

Drew rank 1 (year 4, day 132) in eclipse.svg.
