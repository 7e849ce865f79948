Ardra has 3 eclipses in year 124. Times are at longitude 0, on a 26-hour clock.

Year 124, day 140: total eclipse, rank 1 (1 of 6 wish points)
  shadow arrives 01:39:04, greatest 04:27:12, shadow leaves 07:15:20
  Tamarind Bay: partial, 10.2% covered, at 06:08 local time, sun 0° up
    sunrise 03:23:21, greatest 03:23:21, last touch 03:38:55

Year 124, day 290: partial eclipse, rank 2 (1 of 6 wish points)
  shadow arrives 06:39:35, greatest 07:31:35, shadow leaves 08:23:36

Year 124, day 315: total eclipse, rank 3 (0 of 6 wish points)
  shadow arrives 05:11:01, greatest 07:53:00, shadow leaves 10:34:58
  Far Anselm: partial, 99.4% covered, at 20:21 local time, sun 0° up
    first touch 08:32:21, greatest 09:27:17, sunset 09:27:17
  Far Anselm: sun black on the horizon, not counted

Drew rank 1 (year 124, day 140) in eclipse.svg.
