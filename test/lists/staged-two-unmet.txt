Staged over Velmar in year 12, day 100, at 10:00 local time.
Set the moon's node_degrees to 15.312585 and its start_degrees to 272.613003.
This moves every other eclipse too. Times are at longitude 0, on a 26-hour clock.

Year 12, day 100: total eclipse, rank 1 (4 of 7 wish points)
  shadow arrives 07:06:22, greatest 09:39:54, shadow leaves 12:13:26
  Velmar: total for 12m04s, at 10:00 local time, sun 45° up
    first touch 07:53:17, totality begins 09:02:00, greatest 09:08:00, totality ends 09:14:03, last touch 10:29:04
  Oskerry: partial, 59.2% covered, at 08:38 local time, sun 26° up
    first touch 08:15:49, greatest 09:17:20, last touch 10:22:41
  Tamarind Bay: partial, 4.2% covered, at 11:45 local time, sun 74° up
    first touch 08:22:24, greatest 09:00:55, last touch 09:40:51
  Highfold: partial, 64.4% covered, at 13:35 local time, sun 56° up
    first touch 08:52:36, greatest 10:12:00, last touch 11:31:01
  Saltgate: partial, 95.6% covered, at 06:28 local time, sun 4° up
    sunrise 08:07:17, greatest 08:25:10, last touch 09:27:15

Not granted: wish 1 (Velmar), which fails on min_minutes.
Not granted: wish 2 (Oskerry), which fails on min_cover_percent.
Drew rank 1 (year 12, day 100) in eclipse.svg.
