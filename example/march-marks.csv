student,assignment,attempt,percent
ann,hw1,1,80
ann,hw2,1,60
ann,hw2,2,95
ann,hw3,1,74
bob,hw1,1,88
bob,hw2,1,91.5
bob,hw3,1,79
cy,hw1,1,97
cy,hw2,1,85
