Ardra has 4 eclipses in year 19. Times are at longitude 0, on a 3-hour clock.

Year 19, day 1228: total eclipse, rank 1 (9 of 15 wish points)
  shadow arrives 02:58:17, greatest 00:03:20+2d, shadow leaves 00:08:23+3d
  Velmar: total for 6m40s, at 02:08 local time, sun 21° up
    first touch 00:37:45+1d, last touch 01:09:52+1d, first touch 01:20:16+2d, totality begins 01:58:53+2d, greatest 02:02:18+2d, totality ends 02:05:32+2d, sunset 02:15:15+2d

Drew rank 1 (year 19, day 1228) in eclipse.svg.
