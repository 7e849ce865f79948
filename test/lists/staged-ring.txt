Staged over Velmar in year 4, day 342, at 13:00 local time.
Set the moon's node_degrees to 110.614584 and its start_degrees to 335.991023.
This moves every other eclipse too. Times are at longitude 0, on a 26-hour clock.

Year 4, day 342: annular eclipse, rank 1 (2 of 5 wish points)
  shadow arrives 09:56:17, greatest 12:10:17, shadow leaves 14:24:16
  Velmar: annular for 10m19s, 77.7% covered, at 13:00 local time, sun 35° up
    first touch 10:47:00, ring begins 12:02:51, greatest 12:08:00, ring ends 12:13:09, last touch 13:29:16
  Oskerry: partial, 68.3% covered, at 10:54 local time, sun 15° up
    first touch 10:26:15, greatest 11:33:25, last touch 12:44:10

Not granted: wish 1 (Velmar), which fails on sees.
Drew rank 1 (year 4, day 342) in eclipse.svg.
