Ardra has 4 eclipses in year 100000. Times are at longitude 0, on a 26-hour clock.

Year 100000, day 125: total eclipse, rank 3 (0 of 6 wish points)
  shadow arrives 21:16:51, greatest 23:11:35, shadow leaves 25:06:19
  Far Anselm: partial, 15.7% covered, at 07:58 local time, sun 0° up
    sunrise 23:03:43, greatest 23:03:43, last touch 23:19:05

Year 100000, day 147: total eclipse, rank 1 (3 of 6 wish points)
  shadow arrives 16:20:06, greatest 18:34:34, shadow leaves 20:49:03
  Velmar: partial, 86.9% covered, at 20:27 local time, sun 8° up
    first touch 18:46:43, greatest 19:35:31, last touch 20:22:07
  Oskerry: partial, 92.6% covered, at 18:40 local time, sun 30° up
    first touch 18:24:35, greatest 19:19:41, last touch 20:12:06
  Saltgate: partial, 41.0% covered, at 17:57 local time, sun 30° up
    first touch 19:04:23, greatest 19:54:44, last touch 20:41:51

Year 100000, day 300: total eclipse, rank 2 (1 of 6 wish points)
  shadow arrives 09:28:40, greatest 11:40:24, shadow leaves 13:52:08
  Velmar: partial, 83.4% covered, at 12:58 local time, sun 31° up
    first touch 10:53:59, greatest 12:06:44, last touch 13:18:06
  Oskerry: partial, 44.8% covered, at 11:06 local time, sun 12° up
    first touch 10:46:38, greatest 11:45:04, last touch 12:44:46
  Tamarind Bay: partial, 25.6% covered, at 15:13 local time, sun 46° up
    first touch 11:34:22, greatest 12:28:46, last touch 13:20:17
  Highfold: partial, 87.0% covered, at 16:14 local time, sun 15° up
    first touch 11:47:04, greatest 12:50:41, last touch 13:50:47
  Saltgate: partial, 89.3% covered, at 08:50 local time, sun 14° up
    first touch 09:44:28, greatest 10:47:17, last touch 11:55:43

Year 100000, day 322: total eclipse, rank 4 (0 of 6 wish points)
  shadow arrives 05:04:17, greatest 07:03:25, shadow leaves 09:02:33
  Far Anselm: partial, 32.0% covered, at 19:12 local time, sun 20° up
    first touch 07:35:27, greatest 08:18:00, last touch 08:58:34

Drew rank 1 (year 100000, day 147) in last.svg.
