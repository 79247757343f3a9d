import ./samples { book_with, course_json, given, sample_course }
import ./sheets { Sheets }

// Ann has four days on homework 1, and Bob was on time.
fn settled_book() -> Gradebook {
  var book = book_with(
    "ann,hw1,1,2027-01-19 10:00\nbob,hw1,1,2027-01-15 10:00",
    "ann,hw1,1,80\nbob,hw1,1,63",
  )

  _ = reallocate_all(edit book, sample_course())
  book
}

fn next_notes(rows: Sheets, course_text: Str = course_json) -> List<Note> {
  course = Course.parse(course_text)
  var book = sheets.read_into(settled_book(), course, rows).book
  reallocate_all(edit book, course)
}

fn what_changed(notes: [Note]) -> List<Text> {
  section = notes[0].text.split_text("\n\n").get(2) else panic("a note has four sections")
  section.lines()[1..].map(line => "{line.trim()}")
}

test "a run that changes nothing writes no note, and starts no batch" {
  var book = settled_book()
  expect book.outbox.map(note => (note.batch, note.student)) == [(1, "ann"), (1, "bob")]
  expect reallocate_all(edit book, sample_course()).is_empty()
  expect book == settled_book()
}

test "only the student whose standing changed gets a note, which says why days moved" {
  notes = next_notes(given("ann,project,1,2027-04-18 09:00", "ann,project,1,90"))
  expect notes.map(note => (note.batch, note.student)) == [(2, "ann")]
  expect what_changed(notes) == [
    "hw1 went from 80% to 60%.",
    "hw1 gave up 2 days, to save more elsewhere.",
    "project has been marked.",
    "project took 3 days.",
    "Your total went from 16% to 66%.",
    "With your days left as they were, your total would be 43%.",
  ]
}

test "a note is the same whatever other students have done" {
  alone = next_notes(given(marks: "ann,hw1,1,85"))
  together = next_notes(given("bob,hw2,1,2027-02-16 10:00", "ann,hw1,1,85\nbob,hw2,1,41"))
  expect together.size == 2 and together[0] == alone[0]
  expect not together[0].text.contains("bob") and not together[1].text.contains("ann")
}

test "days that come back have their reason" {
  expect what_changed(next_notes(given(extensions: "ann,hw1,2027-01-18 23:59")))
    == ["hw1 gave back 3 days, as your extension leaves less to cover."]
  expect what_changed(next_notes(given("ann,hw1,1,2027-01-18 10:00")))
    == ["hw1 gave back 1 day, as it's less late than was recorded."]

  capped = course_json.replace(`"hw1",`, `"hw1", "cap": 3,`)
  expect what_changed(next_notes(given(), capped))
    .has("hw1 gave back 1 day, as it can now take at most 3.")
}

test "everyone hears of a new allowance" {
  notes = next_notes(given(), course_json.replace(`"students"`, `"free_days": 4, "students"`))
  expect notes.size == 2 and what_changed(notes) == ["Your allowance went from 5 days to 4."]
}

test "a student who has left the course keeps their records, and gets no note" {
  course = Course.parse(course_json.replace(`"ann", `, "").replace("60", "50"))
  var book = settled_book()
  expect reallocate_all(edit book, course).map(note => note.student) == ["bob"]
  expect book.student("ann") == settled_book().student("ann")
}
