Ardra has 7 eclipses in years 14 to 15. Times are at longitude 0, on a 26-hour clock.

Year 14, day 123: partial eclipse, rank 5 (0 of 1 wish points)
  shadow arrives 15:34:06, greatest 17:27:41, shadow leaves 19:21:15

Year 14, day 148: total eclipse, rank 1 (0 of 1 wish points)
  shadow arrives 15:22:29, greatest 17:48:50, shadow leaves 20:15:11
  Velmar: partial, 35.2% covered, at 20:21 local time, sun 1° up
    first touch 18:41:14, greatest 19:29:14, sunset 19:36:06
  Oskerry: partial, 56.1% covered, at 18:32 local time, sun 23° up
    first touch 18:09:17, greatest 19:11:06, last touch 20:08:47

Year 14, day 298: total eclipse, rank 6 (0 of 1 wish points)
  shadow arrives 18:29:51, greatest 20:53:38, shadow leaves 23:17:24

Year 14, day 323: partial eclipse, rank 4 (0 of 1 wish points)
  shadow arrives 19:16:40, greatest 21:14:46, shadow leaves 23:12:53
  Far Anselm: partial, 1.2% covered, at 05:27 local time, sun 0° up
    sunrise 20:32:44, greatest 20:32:44, last touch 20:36:08

Year 15, day 132: total eclipse, rank 2 (0 of 1 wish points)
  shadow arrives 21:38:49, greatest 24:19:29, shadow leaves 01:00:08+1d
  Far Anselm: partial, 84.5% covered, at 07:35 local time, sun 4° up
    sunrise 22:21:36, greatest 22:40:59, last touch 23:47:46

Year 15, day 157: partial eclipse, rank 7 (0 of 1 wish points)
  shadow arrives 23:37:24, greatest 24:40:51, shadow leaves 25:44:18

Year 15, day 307: total eclipse, rank 3 (0 of 1 wish points)
  shadow arrives 24:57:25, greatest 01:45:16+1d, shadow leaves 04:33:08+1d
  Far Anselm: partial, 28.3% covered, at 12:50 local time, sun 76° up
    first touch 00:47:58+1d, greatest 01:56:22+1d, last touch 03:05:45+1d

Drew rank 5 (year 14, day 123) in eclipse.svg.
