import ./gradebook { SavedRow, Source, Submission }
import ./samples { course_json, sample_course }

fn at(text: Str) -> WallTime { WallTime.read(text) else panic("that's a time") }

fn granted(until: Str) -> SavedRow { SavedRow { until: at(until), is_granted: true } }

fn extended_to(until: Str) -> Entry { Entry { extensions: Map.of_pairs([(:own, granted(until))]) } }

// Homework 2 is due on February 15. Its second attempt has no mark yet.
fn student_with(extension: Str?) -> Student {
  submissions = Map.of_pairs([
    (2, Submission { handed_in: :local(at("2027-02-20 09:00")) }),
    (1, Submission { handed_in: :utc(at("2027-02-19 04:59")), mark: 88 }),
  ])

  entry = extension.map(until => extended_to(until)) else Entry {}
  Student { entries: Map.of_pairs([("hw2", Entry { ..entry, submissions })]) }
}

test "only marked attempts are scored" {
  works = works(student_with(none), Student {}, sample_course(), as_of: none)
  expect works.map(work => work.attempts.size) == [0, 1, 0, 0]
  expect works[1].attempts == [Attempt { number: 1, mark: 88, days_late: 3 }]
}

test "every marked attempt is scored, in the order of their numbers" {
  submitted = Submission { handed_in: :local(at("2027-01-16 09:00")), mark: 50 }
  entry = Entry { submissions: Map.of([1000, 3, 1, 2], number => (number, submitted)) }
  course = sample_course()
  expect work(entry, Entry {}, course, course.assignments[0], as_of: none).attempts
      .map(attempt => attempt.number)
    == [1, 2, 3, 1000]
}

test "lateness is counted from an extension, unless that's before the due date" {
  extended = works(student_with("2027-02-17 23:59"), Student {}, sample_course(), as_of: none)[1]
  expect extended.is_newly_extended and extended.attempts[0].days_late == 1

  overtaken = works(student_with("2027-02-10 23:59"), Student {}, sample_course(), as_of: none)[1]
  expect not overtaken.is_newly_extended and overtaken.attempts[0].days_late == 3
}

test "an extension is only new if it's longer than the student had before" {
  earlier = student_with("2027-02-17 23:59")
  (until, is_new) =
    each(("2027-02-16 23:59", false), ("2027-02-17 23:59", false), ("2027-02-18 00:00", true))

  expect works(student_with(until), earlier, sample_course(), as_of: none)[1].is_newly_extended
    == is_new
}

test "an assignment's own policy comes before the course's" {
  course = Course.parse(course_json.replace(`"cap": 2`, `"cap": 2, "penalties": [100]`))
  works = works(Student {}, Student {}, course, as_of: none)
  expect works.map(work => work.cap) == [5, 2, 5, 5]
  expect works.map(work => work.penalties.size) == [4, 1, 4, 4]
  expect works.map(work => work.can_drop) == [true, true, true, false]
}

test "a course can drop nothing" {
  course = Course.parse(course_json.replace(`"students"`, `"drop_lowest": false, "students"`))
  expect works(Student {}, Student {}, course, as_of: none).all(work => not work.can_drop)
}

fn hw2_status(entry: Entry, date: Str, course: Course = sample_course()) -> Status {
  status(entry, course, course.assignments[1], at(date))
}

test "work that's handed in is marked or waiting, whatever the date" {
  date = each("2027-01-01 00:00", "2027-02-19 12:00", "9999-12-31 23:59")
  var entry = student_with(none).entry("hw2")
  expect hw2_status(entry, date) == :marked

  _ = entry.submissions.swap_remove(1)
  expect hw2_status(entry, date) == :waiting
}

test "work is open until the cap or the allowance, whichever is smaller, has run out" {
  (allowance, last_open, first_missing) = each(
    (5, "2027-02-17 23:59", "2027-02-18 00:00"),
    (1, "2027-02-16 23:59", "2027-02-17 00:00"),
    (0, "2027-02-15 23:59", "2027-02-16 00:00"),
  )

  course =
    Course.parse(course_json.replace(`"students"`, "\"free_days\": {allowance}, \"students\""))
  expect hw2_status(Entry {}, each("0001-01-01 00:00", last_open), course) == :open
  expect hw2_status(Entry {}, each(first_missing, "9999-12-31 23:59"), course) == :missing
}

test "an extension keeps work open for longer, and never for less" {
  extended = extended_to("2027-02-20 12:00")
  expect hw2_status(extended, "2027-02-22 12:00") == :open
  expect hw2_status(extended, "2027-02-22 12:01") == :missing
  expect hw2_status(extended_to("2027-02-10 23:59"), "2027-02-17 23:59") == :open
}

test "the longest extension counts, whether it's the student's own or a section's" {
  (own, tue, thu, longest) = each(
    ("02-20", "02-18", "02-19", "02-20"),
    ("02-18", "02-20", "02-19", "02-20"),
    ("02-18", "02-19", "02-20", "02-20"),
    ("02-18", "02-18", "02-18", "02-18"),
  )

  entry = Entry {
    extensions: Map.of_pairs([
      (:own, granted("2027-{own} 12:00")),
      (:section("tue"), granted("2027-{tue} 12:00")),
      (:section("withdrawn"), SavedRow { until: at("2027-03-01 12:00"), is_granted: false }),
      (:section("thu"), granted("2027-{thu} 12:00")),
    ]),
  }

  expect deadline(entry, at("2027-02-15 23:59")) == at("2027-{longest} 12:00")
  expect deadline(entry, at("2027-02-25 23:59")) == at("2027-02-25 23:59")
}
