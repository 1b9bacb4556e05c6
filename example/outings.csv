square,observer,start,end
SK12,Ann,2027-04-03 05:30,2027-04-03 08:15
SK12,Bo,2027-04-03 07:00,2027-04-03 09:00
SK12,Ann,2027-05-02 05:30,2027-05-02 06:30
SK12,Cai,2027-05-06 05:30,2027-05-06 07:10
SK12,Bo,2027-05-10 05:30,2027-05-10 06:40
SK12,Cai,2027-05-18 19:00,2027-05-18 21:15
SK13,Dee,2027-04-10 06:00,2027-04-10 08:30
SK13,Dee,2027-04-24 19:30,2027-04-24 20:30
SK13,Dee,2027-05-21 05:00,2027-05-21 06:15
SK22,Eli,2027-04-17 05:45,2027-04-17 08:00
SK22,Eli,2027-05-08 20:00,2027-05-08 20:30
SK23,Fay,2027-04-11 11:00,2027-04-11 14:00
SK23,Fay,2027-05-01 05:15,2027-05-01 07:30
SK23,Fay,2027-05-15 20:00,2027-05-15 21:00
