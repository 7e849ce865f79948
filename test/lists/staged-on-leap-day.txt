Staged over Velmar in year 3, day 342, at 13:00 local time.
Set the moon's node_degrees to 268.343781 and its start_degrees to 44.729696.
This moves every other eclipse too. Times are at longitude 0, on a 26-hour clock.

Year 3, day 342: total eclipse, rank 1 (6 of 6 wish points)
  shadow arrives 09:32:52, greatest 11:56:42, shadow leaves 14:20:31
  Velmar: total for 14m15s, at 13:00 local time, sun 35° up
    first touch 10:35:02, totality begins 12:00:53, greatest 12:08:00, totality ends 12:15:07, last touch 13:39:50
  Oskerry: partial, 81.6% covered, at 10:57 local time, sun 16° up
    first touch 10:19:02, greatest 11:36:16, last touch 12:57:34
  Tamarind Bay: partial, 12.1% covered, at 15:40 local time, sun 42° up
    first touch 12:01:25, greatest 12:55:58, last touch 13:46:33
  Highfold: partial, 86.6% covered, at 16:30 local time, sun 14° up
    first touch 11:48:41, greatest 13:06:22, last touch 14:17:25
  Saltgate: partial, 66.3% covered, at 08:44 local time, sun 18° up
    first touch 09:33:42, greatest 10:41:54, last touch 11:58:42

Drew rank 1 (year 3, day 342) in eclipse.svg.
