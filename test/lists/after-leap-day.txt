Ardra has 3 eclipses in year 4. Times are at longitude 0, on a 26-hour clock.

Year 4, day 132: total eclipse, rank 3 (0 of 6 wish points)
  shadow arrives 25:01:20, greatest 01:43:28+1d, shadow leaves 04:25:36+1d
  Far Anselm: partial, 49.4% covered, at 11:48 local time, sun 37° up
    first touch 25:37:47, greatest 00:54:07+1d, last touch 02:15:25+1d

Year 4, day 158: partial eclipse, rank 1 (1 of 6 wish points)
  shadow arrives 01:13:38, greatest 02:04:11, shadow leaves 02:54:43

Year 4, day 308: total eclipse, rank 2 (0 of 6 wish points)
  shadow arrives 02:16:15, greatest 05:04:23, shadow leaves 07:52:31
  Tamarind Bay: partial, 24.7% covered, at 06:40 local time, sun 0° up
    sunrise 03:56:07, greatest 03:56:07, last touch 04:17:34
  Far Anselm: partial, 47.4% covered, at 17:24 local time, sun 33° up
    first touch 05:22:26, greatest 06:29:56, last touch 07:31:37

Drew rank 1 (year 4, day 158) in eclipse.svg.
