square,date,sunrise,sunset
,2027-04-01,06:43,19:39
,2027-04-02,06:41,19:41
,2027-04-03,06:38,19:43
,2027-04-04,06:36,19:44
,2027-04-05,06:34,19:46
,2027-04-06,06:31,19:48
,2027-04-07,06:29,19:50
,2027-04-08,06:27,19:51
,2027-04-09,06:24,19:53
,2027-04-10,06:22,19:55
,2027-04-11,06:20,19:57
,2027-04-12,06:17,19:58
,2027-04-13,06:15,20:00
,2027-04-14,06:13,20:02
,2027-04-15,06:10,20:04
,2027-04-16,06:08,20:05
,2027-04-17,06:06,20:07
,2027-04-18,06:04,20:09
,2027-04-19,06:01,20:11
,2027-04-20,05:59,20:12
,2027-04-21,05:57,20:14
,2027-04-22,05:55,20:16
,2027-04-23,05:53,20:18
,2027-04-24,05:50,20:20
,2027-04-25,05:48,20:21
,2027-04-26,05:46,20:23
,2027-04-27,05:44,20:25
,2027-04-28,05:42,20:27
,2027-04-29,05:40,20:28
,2027-04-30,05:38,20:30
,2027-05-01,05:36,20:32
,2027-05-02,05:34,20:33
,2027-05-03,05:32,20:35
,2027-05-04,05:30,20:37
,2027-05-05,05:28,20:39
,2027-05-06,05:26,20:40
,2027-05-07,05:24,20:42
,2027-05-08,05:22,20:44
,2027-05-09,05:21,20:45
,2027-05-10,05:19,20:47
,2027-05-11,05:17,20:49
,2027-05-12,05:15,20:50
,2027-05-13,05:14,20:52
,2027-05-14,05:12,20:54
,2027-05-15,05:10,20:55
,2027-05-16,05:09,20:57
,2027-05-17,05:07,20:59
,2027-05-18,05:06,21:00
,2027-05-19,05:04,21:02
,2027-05-20,05:03,21:03
,2027-05-21,05:01,21:05
,2027-05-22,05:00,21:06
,2027-05-23,04:59,21:08
,2027-05-24,04:57,21:09
,2027-05-25,04:56,21:11
,2027-05-26,04:55,21:12
,2027-05-27,04:54,21:13
,2027-05-28,04:53,21:15
,2027-05-29,04:52,21:16
,2027-05-30,04:51,21:17
,2027-05-31,04:50,21:19
