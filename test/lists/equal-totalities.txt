Ardra has 63 eclipses in years 2 to 20. Times are at longitude 0, on a 26-hour clock.

Year 9, day 303: total eclipse, rank 1
  shadow arrives 10:35:47, greatest 13:17:34, shadow leaves 15:59:21
  Velmar: partial, 23.3% covered, at 14:09 local time, sun 35° up
    first touch 12:08:59, greatest 13:17:16, last touch 14:24:02
  Oskerry: partial, 20.0% covered, at 11:49 local time, sun 22° up
    first touch 11:32:32, greatest 12:28:35, last touch 13:26:31
  Tamarind Bay: partial, 86.3% covered, at 17:24 local time, sun 22° up
    first touch 13:17:20, greatest 14:39:25, last touch 15:51:01
  Highfold: partial, 12.9% covered, at 17:34 local time, sun 6° up
    first touch 13:24:03, greatest 14:10:21, sunset 14:46:16
  Saltgate: total for 8m11s, at 10:04 local time, sun 35° up
    first touch 10:43:58, totality begins 11:57:31, greatest 12:01:35, totality ends 12:05:41, last touch 13:28:35

Year 20, day 128: total eclipse, rank 2
  shadow arrives 03:34:05, greatest 05:55:32, shadow leaves 08:17:00
  Far Anselm: total for 4m51s, at 17:50 local time, sun 8° up
    first touch 05:40:38, totality begins 06:53:41, greatest 06:56:07, totality ends 06:58:31, sunset 07:37:09

Drew rank 1 (year 9, day 303) in eclipse.svg.
