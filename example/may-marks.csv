student,assignment,attempt,percent
ann,project,1,90
