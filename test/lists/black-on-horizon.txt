Ardra has 4 eclipses in year 11. Times are at longitude 0, on a 26-hour clock.

Year 11, day 121: partial eclipse, rank 1 (1 of 1 wish points)
  shadow arrives 21:40:59, greatest 23:13:42, shadow leaves 24:46:26

Year 11, day 146: total eclipse, rank 4 (0 of 1 wish points)
  shadow arrives 21:00:16, greatest 23:34:57, shadow leaves 00:09:37+1d
  Nordhavn: partial, 61.6% covered, at 10:36 local time, sun 34° up
    first touch 22:34:57, greatest 23:36:27, last touch 24:39:05

Year 11, day 296: total eclipse, rank 2 (1 of 1 wish points)
  shadow arrives 24:27:28, greatest 00:39:43+1d, shadow leaves 02:51:58+1d
  Nordhavn: sun black on the horizon, not counted

Year 11, day 321: total eclipse, rank 3 (1 of 1 wish points)
  shadow arrives 24:48:04, greatest 01:00:50+1d, shadow leaves 03:13:36+1d

Drew rank 2 (year 11, day 296) in eclipse.svg.
