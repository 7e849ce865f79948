Ardra has 11 eclipses in year 1. Times are at longitude 0, on a 26-hour clock.
An eclipse is already under way as year 1 begins, and isn't listed.

Year 1, day 171: total eclipse, rank 1 (5 of 6 wish points)
  shadow arrives 07:35:37, greatest 04:52:51+7d, shadow leaves 24:06:30+14d
  Velmar: total for 48m08s, at 08:19 local time, sun 31° up
    sunrise 07:23:50+3d, sunset 16:59:48+3d, sunrise 07:24:21+4d, sunset 16:59:50+4d, sunrise 07:24:54+5d, sunset 16:59:51+5d, sunrise 07:25:27+6d, sunset 16:59:51+6d, sunrise 07:26:00+7d, sunset 16:59:49+7d, sunrise 07:26:34+8d, totality begins 07:26:34+8d, greatest 07:27:12+8d, totality ends 08:14:41+8d, sunset 16:59:45+8d, sunrise 07:27:09+9d, sunset 16:59:40+9d, sunrise 07:27:45+10d, sunset 16:59:33+10d, sunrise 07:28:21+11d, sunset 16:59:25+11d, sunrise 07:28:58+12d, last touch 08:12:10+12d
  Oskerry: partial, 98.8% covered, at 08:18 local time, sun 30° up
    sunrise 08:53:36+3d, last touch 15:13:01+3d, first touch 17:38:26+3d, sunset 18:32:00+3d, sunrise 08:54:20+4d, sunset 18:31:49+4d, sunrise 08:55:05+5d, sunset 18:31:37+5d, sunrise 08:55:52+6d, sunset 18:31:22+6d, sunrise 08:56:41+7d, sunset 18:31:04+7d, sunrise 08:57:31+8d, greatest 08:57:31+8d, sunset 18:30:44+8d, sunrise 08:58:23+9d, sunset 18:30:21+9d, sunrise 08:59:17+10d, sunset 18:29:56+10d, sunrise 09:00:12+11d, sunset 18:29:29+11d, sunrise 09:01:08+12d, last touch 11:20:14+12d, first touch 17:48:39+12d, sunset 18:28:59+12d
  Tamarind Bay: total for 1h38m, at 08:50 local time, sun 33° up
    sunrise 05:52:53+3d, sunset 14:45:27+3d, sunrise 05:53:11+4d, sunset 14:45:44+4d, sunrise 05:53:28+5d, sunset 14:46:00+5d, sunrise 05:53:45+6d, sunset 14:46:16+6d, sunrise 05:54:02+7d, totality begins 05:54:02+7d, greatest 06:06:09+7d, totality ends 07:32:09+7d, sunset 14:46:31+7d, sunrise 05:54:18+8d, sunset 14:46:46+8d, sunrise 05:54:34+9d, sunset 14:47:00+9d, sunrise 05:54:50+10d, sunset 14:47:14+10d, sunrise 05:55:05+11d, last touch 09:52:05+11d, first touch 14:32:02+11d, sunset 14:47:27+11d
  Highfold: total for 26m50s, at 08:22 local time, sun 31° up
    sunrise 04:50:04+3d, last touch 08:46:45+3d, sunrise 04:50:40+4d, sunset 14:30:07+4d, sunrise 04:51:17+5d, sunset 14:30:03+5d, sunrise 04:51:56+6d, sunset 14:29:56+6d, sunrise 04:52:35+7d, sunset 14:29:49+7d, sunrise 04:53:15+8d, totality begins 04:53:15+8d, greatest 04:58:45+8d, totality ends 05:20:04+8d, sunset 14:29:39+8d, sunrise 04:53:57+9d, sunset 14:29:27+9d, sunrise 04:54:39+10d, sunset 14:29:13+10d, sunrise 04:55:23+11d, sunset 14:28:58+11d, sunrise 04:56:07+12d, last touch 07:00:25+12d, first touch 14:16:33+12d, sunset 14:28:40+12d
  Saltgate: total for 1h45m, at 08:49 local time, sun 35° up
    sunrise 10:21:49+3d, sunset 19:39:55+3d, sunrise 10:22:13+4d, sunset 19:40:05+4d, sunrise 10:22:37+5d, sunset 19:40:15+5d, sunrise 10:23:01+6d, sunset 19:40:23+6d, sunrise 10:23:25+7d, totality begins 10:23:25+7d, greatest 10:46:30+7d, totality ends 12:09:16+7d, sunset 19:40:31+7d, sunrise 10:23:49+8d, sunset 19:40:37+8d, sunrise 10:24:14+9d, sunset 19:40:43+9d, sunrise 10:24:38+10d, sunset 19:40:47+10d, sunrise 10:25:03+11d, last touch 14:59:31+11d, first touch 18:32:04+11d, sunset 19:40:51+11d
  Far Anselm: partial, 90.5% covered, at 11:02 local time, sun 30° up
    sunrise 00:10:43+2d, sunset 04:07:38+2d, sunrise 00:10:15+3d, sunset 04:08:42+3d, sunrise 00:09:42+4d, sunset 04:09:50+4d, sunrise 00:09:05+5d, sunset 04:11:01+5d, sunrise 00:08:25+6d, greatest 00:08:25+6d, sunset 04:12:15+6d, sunrise 00:07:41+7d, sunset 04:13:32+7d, sunrise 00:06:54+8d, sunset 04:14:51+8d, sunrise 00:06:03+9d, sunset 04:16:13+9d, sunrise 00:05:09+10d, sunset 04:17:37+10d, sunrise 00:04:12+11d, last touch 00:31:56+11d

Drew rank 9 (year 1, day 193) in eclipse.svg.
