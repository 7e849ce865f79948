Staged over Velmar in year 12, day 130, at 19:10 local time.
Set the moon's node_degrees to 52.292059 and its start_degrees to 160.128797.
This moves every other eclipse too. Times are at longitude 0, on a 26-hour clock.

Year 12, day 130: total eclipse, rank 1 (3 of 6 wish points)
  shadow arrives 13:51:16, greatest 16:37:03, shadow leaves 19:22:50
  Velmar: total for 9m16s, at 19:10 local time, sun 12° up
    first touch 17:11:26, totality begins 18:13:21, greatest 18:18:00, totality ends 18:22:36, last touch 19:18:51
  Oskerry: partial, 73.5% covered, at 17:15 local time, sun 32° up
    first touch 16:43:58, greatest 17:54:32, last touch 19:00:22
  Saltgate: partial, 41.2% covered, at 15:45 local time, sun 52° up
    first touch 16:22:10, greatest 17:42:09, last touch 18:54:53

Not granted: wish 1 (Velmar), which fails on min_sun_degrees.
Drew rank 1 (year 12, day 130) in eclipse.svg.
