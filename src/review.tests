import ./samples { book_with, course_json, sample_course }

const late_hw1 = "ann,hw1,1,2027-01-17 10:00"

// Ann's review with these rows, after a run in which she had two days on homework 1.
fn next_review(course: Course, submissions: Str, marks: Str, extensions: Str = "") -> Review {
  first = review(
    sample_course(),
    book_with(late_hw1, "ann,hw1,1,80").student("ann"),
    Student {},
    as_of: none,
  )
  ann = book_with(submissions, marks, extensions).student("ann")
  review(course, Student { ..ann, standing: first.now }, Student {}, as_of: none)
}

test "a first mark changes a student's standing" {
  found = review(
    sample_course(),
    book_with(late_hw1, "ann,hw1,1,80").student("ann"),
    Student {},
    as_of: none,
  )
  places: Map<Text, Place> = Map.of_pairs([("hw1", Place { days: 2, score: 80_000_000 })])
  expect found.has_changed() and found.now == Standing { places, days_left: 3, total: 16 }
}

test "a submission with no mark changes nothing" {
  expect not review(sample_course(), book_with(late_hw1).student("ann"), Student {}, as_of: none)
    .has_changed()
  resubmitted = "{late_hw1}\nann,hw1,2,2027-01-18 10:00"
  expect not next_review(sample_course(), resubmitted, "ann,hw1,1,80").has_changed()
}

test "an extension returns the days that it covers" {
  found = next_review(sample_course(), late_hw1, "ann,hw1,1,80", "ann,hw1,2027-01-16 23:59")
  expect found.has_changed() and found.now.days_on("hw1") == 1 and found.now.days_left == 4
  expect found.now.total == found.before.total
}

test "saved days stay where they are on a tie" {
  // Either assignment could use all five days, and would gain as much by them.
  course = Course.parse(course_json.replace("10, 25, 50, 100", "100"))
  ann = book_with(
    "ann,hw1,1,2027-01-20 10:00\nann,hw3,1,2027-03-20 10:00",
    "ann,hw1,1,80\nann,hw3,1,80",
  ).student("ann")

  name = each("hw1", "hw3")
  places: Map<Text, Place> = Map.of_pairs([(name, Place { days: 5, score: 80_000_000 })])
  saved = Standing { places, days_left: 0 }
  expect review(course, Student { ..ann, standing: saved }, ann, as_of: none).now.days_on(name) == 5
}

test "days follow their assignment's name when the course is reordered" {
  swapped = course_json
    .replace(`"hw1", "due": "2027-01`, `"first", "due": "2027-03`)
    .replace(`"hw3", "due": "2027-03`, `"hw1", "due": "2027-01`)
  found = next_review(Course.parse(swapped), late_hw1, "ann,hw1,1,80")
  expect found.previous == [0, 0, 2, 0] and not found.has_changed()
}

test "a new allowance changes a student's standing" {
  course = Course.parse(course_json.replace(`"students"`, `"free_days": 6, "students"`))
  expect next_review(course, late_hw1, "ann,hw1,1,80").has_changed()
}
