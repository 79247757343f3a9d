student,assignment,attempt,submitted
ann,project,1,2027-05-03 11:20
