student,assignment,until
bob,hw2,2027-02-22 23:59
