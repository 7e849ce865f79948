P has 11 eclipses in year 11. Times are at longitude 0, on a 24-hour clock.

Year 11, day 15: annular eclipse, rank 3 (0 of 1 wish points)
  shadow arrives 20:00:14, greatest 01:57:32+1d, shadow leaves 07:54:49+1d

Year 11, day 59: annular eclipse, rank 4 (0 of 1 wish points)
  shadow arrives 02:44:33, greatest 08:44:45, shadow leaves 14:44:58

Year 11, day 102: annular eclipse, rank 5 (0 of 1 wish points)
  shadow arrives 10:49:20, greatest 15:33:56, shadow leaves 20:18:32

Year 11, day 145: partial eclipse, rank 6 (0 of 1 wish points)
  shadow arrives 18:55:17, greatest 22:26:39, shadow leaves 01:58:02+1d

Year 11, day 189: annular eclipse, rank 7 (0 of 1 wish points)
  shadow arrives 00:59:09, greatest 05:19:55, shadow leaves 09:40:42

Year 11, day 232: annular eclipse, rank 8 (0 of 1 wish points)
  shadow arrives 06:22:40, greatest 12:10:01, shadow leaves 17:57:22

Year 11, day 275: annular eclipse, rank 9 (0 of 1 wish points)
  shadow arrives 12:50:57, greatest 18:57:21, shadow leaves 01:03:45+1d

Year 11, day 318: annular eclipse, rank 1 (1 of 1 wish points)
  shadow arrives 20:43:58, greatest 01:45:55+1d, shadow leaves 06:47:52+1d
  T4: partial, 46.7% covered, at 10:52 local time, sun 31° up
    first touch 20:54:54, greatest 23:58:50, sunset 05:45:48+1d

Year 11, day 362: partial eclipse, rank 10 (0 of 1 wish points)
  shadow arrives 05:00:36, greatest 08:38:06, shadow leaves 12:15:37

Year 11, day 405: annular eclipse, rank 11 (0 of 1 wish points)
  shadow arrives 11:27:20, greatest 15:31:37, shadow leaves 19:35:53

Year 11, day 448: annular eclipse, rank 2 (0 of 1 wish points)
  shadow arrives 16:47:29, greatest 22:22:24, shadow leaves 03:57:20+1d
  T4: partial, 20.7% covered, at 07:17 local time, sun 18° up
    sunrise 19:03:42, greatest 20:23:25, last touch 23:49:44

Drew rank 1 (year 11, day 318) in eclipse.svg.
