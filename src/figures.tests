import ./samples { book_with, course_json, sample_course, work }

test "the share that's counted is rounded half up" {
  expect counted(sample_course(), [work(20, []), work(0, [])]) == 16.67

  // One part in 32 is 3.125%.
  expect counted(Course.parse(course_json.replace("60", "580")), [work(20, [])]) == 3.13
}

fn waiting(plan: [Days], submissions: Str, marks: Str = "", extensions: Str = "") -> Int {
  days_waiting(sample_course(), book_with(submissions, marks, extensions).student("ann"), plan)
}

test "the latest unmarked attempt has days waiting, less those that its assignment holds" {
  attempts = "ann,hw1,1,2027-01-20 10:00\nann,hw1,2,2027-01-18 10:00\nann,hw1,3,2027-01-16 10:00"
  (held, expected) = each((0, 3), (2, 1), (5, 0))
  expect waiting([held, 0, 0, 0], attempts, "ann,hw1,1,80") == expected
}

test "each assignment's days waiting are limited by its cap and the allowance, and their sum isn't" {
  expect waiting([0, 0, 0, 0], "ann,hw1,1,2027-06-01 10:00\nann,hw2,1,2027-06-01 10:00") == 5 + 2
}

test "days waiting are counted from the student's own deadline, in the course's zone" {
  expect waiting([0, 0, 0, 0], "ann,hw1,1,2027-01-19T04:59Z", "", "ann,hw1,2027-01-17 23:59") == 1
}
