Ardra has 5 eclipses in year 13. Times are at longitude 0, on a 26-hour clock.
An eclipse is already under way as year 13 begins, and isn't listed.

Year 13, day 25: annular eclipse, rank 1
  shadow arrives 24:51:40, greatest 00:57:23+1d, shadow leaves 03:03:06+1d
  Duskwell: partial, 74.8% covered, at 08:26 local time, sun 0° up
    sunrise 00:29:58+1d, greatest 00:29:58+1d, last touch 01:27:18+1d
  Duskwell: sun ringed on the horizon, not counted

Year 13, day 151: partial eclipse, rank 2
  shadow arrives 01:44:50, greatest 03:30:32, shadow leaves 05:16:13

Year 13, day 176: annular eclipse, rank 3
  shadow arrives 01:17:03, greatest 03:57:27, shadow leaves 06:37:52

Year 13, day 201: partial eclipse, rank 4
  shadow arrives 02:38:08, greatest 04:24:22, shadow leaves 06:10:37

Year 13, day 326: annular eclipse, rank 5
  shadow arrives 04:52:12, greatest 06:57:31, shadow leaves 09:02:50

Drew rank 1 (year 13, day 25) in eclipse.svg.
