student,assignment,attempt,percent
ann,project,1,90
bob,project,1,84
cy,project,1,78
