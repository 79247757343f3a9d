student,assignment,attempt,submitted
ann,project,1,2027-05-03 11:20
bob,project,1,2027-04-30 15:30
cy,project,1,2027-04-29 22:05
