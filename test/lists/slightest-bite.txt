Ardra has 4 eclipses in year 155. Times are at longitude 0, on a 26-hour clock.

Year 155, day 119: partial eclipse, rank 2
  shadow arrives 04:08:49, greatest 04:55:02, shadow leaves 05:41:15

Year 155, day 144: total eclipse, rank 3
  shadow arrives 02:33:57, greatest 05:16:27, shadow leaves 07:58:57

Year 155, day 294: partial eclipse, rank 4
  shadow arrives 06:29:34, greatest 08:21:08, shadow leaves 10:12:41

Year 155, day 319: total eclipse, rank 1
  shadow arrives 06:14:54, greatest 08:42:18, shadow leaves 11:09:41
  Far Anselm: partial, under 0.1% covered, at 20:24 local time, sun 0° up
    first touch 09:29:41, greatest 09:30:02, sunset 09:30:02

Drew rank 1 (year 155, day 319) in eclipse.svg.
