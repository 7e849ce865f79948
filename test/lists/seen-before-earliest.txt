Ardra has 3 eclipses in year 1. Times are at longitude 0, on a 26-hour clock.

Year 1, day 131: total eclipse, rank 2
  shadow arrives 05:24:21, greatest 08:01:46, shadow leaves 10:39:12

Year 1, day 156: partial eclipse, rank 3
  shadow arrives 07:01:04, greatest 08:23:04, shadow leaves 09:45:03

Year 1, day 306: total eclipse, rank 1
  shadow arrives 08:40:42, greatest 11:27:35, shadow leaves 14:14:28
  Velmar: partial, 8.2% covered, at 11:17 local time, sun 33° up
    first touch 09:39:42, greatest 10:25:01, last touch 11:12:34
  Oskerry: partial, 4.7% covered, at 09:27 local time, sun 11° up
    first touch 09:34:53, greatest 10:06:49, last touch 10:39:52
  Tamarind Bay: partial, 31.3% covered, at 14:39 local time, sun 52° up
    first touch 10:32:40, greatest 11:54:51, last touch 13:11:59
  Saltgate: total for 9m16s, at 07:47 local time, sun 10° up
    sunrise 08:54:44, totality begins 09:39:38, greatest 09:44:14, totality ends 09:48:53, last touch 10:54:32

Drew rank 1 (year 1, day 306) in eclipse.svg.
