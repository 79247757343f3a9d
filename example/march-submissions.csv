student,assignment,attempt,submitted
ann,hw1,1,2027-02-01 10:15
ann,hw2,1,2027-02-19 22:40
ann,hw2,2,2027-02-21 18:05
ann,hw3,1,2027-03-13T04:58:00Z
bob,hw1,1,2027-01-29 20:00
bob,hw2,1,2027-02-21 09:30
bob,hw3,1,2027-03-12 21:10
cy,hw1,1,2027-01-28 14:00
cy,hw2,1,2027-02-19 16:45
