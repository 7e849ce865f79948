Staged over Far Anselm in year 13, day 1, at 08:15 local time.
Set the moon's node_degrees to 283.696705 and its start_degrees to 113.731774.
This moves every other eclipse too. Times are at longitude 0, on a 26-hour clock.

Year 12, day 342: total eclipse, rank 1
  shadow arrives 22:02:44, greatest 24:48:25, shadow leaves 01:34:07+1d
  Far Anselm: total for 10m51s, at 08:15 local time, sun 30° up
    first touch 22:12:33, totality begins 23:15:17, greatest 23:20:40, totality ends 23:26:07, last touch 24:36:39

Drew rank 1 (year 12, day 342) in eclipse.svg.
