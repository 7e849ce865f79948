Ardra has 4 eclipses in year 12. Times are at longitude 0, on a 26-hour clock.

Year 12, day 75: partial eclipse, rank 3 (1 of 6 wish points)
  shadow arrives 07:36:31, greatest 09:14:04, shadow leaves 10:51:38

Year 12, day 100: total eclipse, rank 1 (6 of 6 wish points)
  shadow arrives 07:02:09, greatest 09:35:18, shadow leaves 12:08:27
  Velmar: total for 11m58s, at 09:54 local time, sun 44° up
    first touch 07:47:47, totality begins 08:56:03, greatest 09:02:00, totality ends 09:08:00, last touch 10:22:36
  Oskerry: partial, 60.0% covered, at 08:33 local time, sun 26° up
    first touch 08:10:39, greatest 09:12:01, last touch 10:17:13
  Tamarind Bay: partial, 4.7% covered, at 11:38 local time, sun 73° up
    first touch 08:14:24, greatest 08:53:58, last touch 09:35:06
  Highfold: partial, 64.4% covered, at 13:29 local time, sun 57° up
    first touch 08:46:05, greatest 10:05:21, last touch 11:24:30
  Saltgate: partial, 96.7% covered, at 06:23 local time, sun 3° up
    sunrise 08:07:17, greatest 08:20:36, last touch 09:22:19

Year 12, day 250: total eclipse, rank 2 (1 of 6 wish points)
  shadow arrives 10:25:13, greatest 12:40:04, shadow leaves 14:54:55
  Velmar: partial, 22.3% covered, at 13:21 local time, sun 54° up
    first touch 11:27:36, greatest 12:29:56, last touch 13:31:25
  Oskerry: partial, 24.9% covered, at 11:02 local time, sun 35° up
    first touch 10:44:44, greatest 11:41:56, last touch 12:40:47
  Tamarind Bay: partial, 13.9% covered, at 16:35 local time, sun 39° up
    first touch 13:00:42, greatest 13:50:46, last touch 14:37:45
  Highfold: partial, 89.5% covered, at 16:29 local time, sun 29° up
    first touch 11:49:11, greatest 13:05:27, last touch 14:16:28

Year 12, day 275: total eclipse, rank 4 (1 of 6 wish points)
  shadow arrives 10:51:08, greatest 13:01:12, shadow leaves 15:11:15

Drew rank 1 (year 12, day 100) in eclipse.svg.
