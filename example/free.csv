square,observer,start,end
SK13,Dee,2027-05-28 06:00,2027-05-28 07:00
SK22,Eli,2027-05-22 19:00,2027-05-22 23:00
,Gus,2027-05-29 04:00,2027-05-29 09:00
