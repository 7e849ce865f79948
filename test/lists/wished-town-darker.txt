Ardra has 4 eclipses in year 20. Times are at longitude 0, on a 26-hour clock.

Year 20, day 128: total eclipse, rank 3 (0 of 1 wish points)
  shadow arrives 03:34:05, greatest 05:55:32, shadow leaves 08:17:00
  Far Anselm: total for 4m51s, at 17:50 local time, sun 8° up
    first touch 05:40:38, totality begins 06:53:41, greatest 06:56:07, totality ends 06:58:31, sunset 07:37:09

Year 20, day 153: partial eclipse, rank 1 (1 of 1 wish points)
  shadow arrives 04:14:59, greatest 06:16:40, shadow leaves 08:18:22
  Velmar: partial, 21.6% covered, at 05:46 local time, sun 4° up
    sunrise 04:31:24, greatest 04:54:35, last touch 05:35:27
  Oskerry: partial, 62.9% covered, at 04:44 local time, sun 1° up
    sunrise 05:16:39, greatest 05:23:38, last touch 06:14:53
  Highfold: partial, 4.1% covered, at 08:29 local time, sun 34° up
    first touch 04:36:29, greatest 05:05:46, last touch 05:36:13

Year 20, day 303: total eclipse, rank 2 (0 of 1 wish points)
  shadow arrives 06:41:58, greatest 09:21:24, shadow leaves 12:00:50
  Velmar: partial, 99.5% covered, at 08:42 local time, sun 14° up
    first touch 06:42:36, greatest 07:50:29, last touch 09:05:11
  Oskerry: partial, 21.6% covered, at 07:57 local time, sun 0° up
    sunrise 08:36:41, greatest 08:36:41, last touch 08:56:42
  Tamarind Bay: partial, 74.0% covered, at 11:19 local time, sun 54° up
    first touch 07:10:58, greatest 08:35:06, last touch 10:07:37
  Highfold: partial, 47.6% covered, at 11:58 local time, sun 30° up
    first touch 07:21:44, greatest 08:35:18, last touch 09:52:21

Year 20, day 328: partial eclipse, rank 4 (0 of 1 wish points)
  shadow arrives 08:31:10, greatest 09:42:44, shadow leaves 10:54:18

Drew rank 1 (year 20, day 153) in eclipse.svg.
