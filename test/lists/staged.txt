Staged over Velmar in year 12, day 100, at 09:54 local time.
Set the moon's node_degrees to 15.202324 and its start_degrees to 272.765381.
This moves every other eclipse too. Times are at longitude 0, on a 26-hour clock.

Year 12, day 100: total eclipse, rank 1 (6 of 6 wish points)
  shadow arrives 07:02:09, greatest 09:35:18, shadow leaves 12:08:27
  Velmar: total for 11m58s, at 09:54 local time, sun 44° up
    first touch 07:47:47, totality begins 08:56:03, greatest 09:02:00, totality ends 09:08:00, last touch 10:22:36
  Oskerry: partial, 60.0% covered, at 08:33 local time, sun 26° up
    first touch 08:10:39, greatest 09:12:01, last touch 10:17:13
  Tamarind Bay: partial, 4.7% covered, at 11:38 local time, sun 73° up
    first touch 08:14:24, greatest 08:53:58, last touch 09:35:06
  Highfold: partial, 64.4% covered, at 13:29 local time, sun 57° up
    first touch 08:46:05, greatest 10:05:21, last touch 11:24:30
  Saltgate: partial, 96.7% covered, at 06:23 local time, sun 3° up
    sunrise 08:07:17, greatest 08:20:36, last touch 09:22:19

Drew rank 1 (year 12, day 100) in eclipse.svg.
Saved the staged world in staged.json.
