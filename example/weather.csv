square,start,end
,2027-04-03 07:30,2027-04-03 08:00
SK13,2027-05-29 06:00,2027-05-29 06:45
,2027-05-30 00:00,2027-05-30 12:00
