Ardra has 4 eclipses in year 80. Times are at longitude 0, on a 26-hour clock.

Year 80, day 143: total eclipse, rank 1 (1 of 6 wish points)
  shadow arrives 17:27:55, greatest 20:11:50, shadow leaves 22:55:45
  Oskerry: partial, 44.4% covered, at 20:52 local time, sun 2° up
    first touch 20:41:16, greatest 21:31:00, sunset 21:46:30
  Saltgate: partial, 73.9% covered, at 19:59 local time, sun 0° up
    first touch 21:00:34, greatest 21:56:00, sunset 21:56:00

Drew rank 1 (year 80, day 143) in eclipse.svg.
