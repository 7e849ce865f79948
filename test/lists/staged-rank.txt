Staged over Velmar in year 12, day 300, at 13:00 local time.
Set the moon's node_degrees to 224.527364 and its start_degrees to 64.131644.
This moves every other eclipse too. Times are at longitude 0, on a 26-hour clock.

Year 12, day 300: total eclipse, rank 1
  shadow arrives 09:50:45, greatest 12:16:47, shadow leaves 14:42:48
  Velmar: total for 14m21s, at 13:00 local time, sun 38° up
    first touch 10:35:51, totality begins 12:00:50, greatest 12:08:00, totality ends 12:15:10, last touch 13:40:41
  Oskerry: partial, 97.2% covered, at 10:51 local time, sun 19° up
    first touch 10:13:22, greatest 11:30:19, last touch 12:51:56

Drew rank 1 (year 12, day 300) in eclipse.svg.
