import ./records { Sheets }
import ./sample_runs { extended_book, next_notes, run }
import ./samples { book_with, course_json, given, sample_course, what_changed }

test "only the student whose standing changed gets a note, which says why days moved" {
  notes = next_notes(given("ann,project,1,2027-04-18 09:00", "ann,project,1,90"))
  expect notes.map(note => (note.batch, note.student)) == [(2, "ann")]
  expect what_changed(notes[0].text) == [
    "hw1 went from 80% to 60%.",
    "hw1 gave up 2 days, to save more elsewhere.",
    "project has been marked.",
    "project took 3 days.",
    "Your total went from 16% to 66%.",
    "With your days left as they were, your total would be 43%.",
  ]
}

test "days that come back have their reason" {
  expect what_changed(next_notes(given(extensions: "ann,hw1,2027-01-18 23:59"))[0].text)
    == ["hw1 gave back 3 days, as your extension leaves less to cover."]
  expect what_changed(next_notes(given("ann,hw1,1,2027-01-18 10:00"))[0].text)
    == ["hw1 gave back 1 day, as it's less late than was recorded."]

  capped = course_json.replace(`"hw1",`, `"hw1", "cap": 3,`)
  expect what_changed(next_notes(given(), capped)[0].text)
    .has("hw1 gave back 1 day, as it can now take at most 3.")
}

fn changes_after_extension(rows: Sheets) -> List<Text> {
  var book = extended_book()
  what_changed(run(edit book, sample_course(), rows)[0].text)
}

// This extension is new, but leaves as many days to cover.
const hour_longer = "ann,hw1,2027-01-18 00:59"

test "an extension isn't given as the reason when it isn't one" {
  expect changes_after_extension(given(marks: "ann,hw1,1,80", extensions: hour_longer))
    == ["hw1 gave back 2 days, which would now save nothing there."]
  expect changes_after_extension(given("ann,hw1,2,2027-01-15 11:00"))
    == ["hw1 gave back 2 days, as it's less late than was recorded."]
}

test "a corrected time isn't put down to an extension from an earlier run" {
  expect changes_after_extension(given("ann,hw1,2,2027-01-18 10:00"))
    == ["hw1 gave back 1 day, as it's less late than was recorded."]
}

test "an assignment that ends up with more days isn't said to give any back" {
  rows = given("ann,hw1,3,2027-01-22 10:00", "ann,hw1,1,90\nann,hw1,3,100", hour_longer)
  expect changes_after_extension(rows) == [
    "hw1 went from 80% to 100%.",
    "hw1 took 3 days.",
    "Your total went from 16% to 20%.",
    "With your days left as they were, your total would be 18%.",
  ]
}

test "a total that's worked out under a lower cap isn't said to be that of the old days" {
  capped = course_json.replace(`"hw1",`, `"hw1", "cap": 3,`)
  notes = next_notes(given("ann,hw3,1,2027-03-16 10:00", "ann,hw3,1,90"), capped)

  // With all four days still on homework 1, it would be 32.2%.
  expect what_changed(notes[0].text).last()
    == "With your other days left as they were, your total would be 30.6%."
}

test "a score that changes by too little to show isn't said to go from a figure to itself" {
  course = Course.parse(course_json.replace("10, 25, 50, 100", "90"))
  var book = book_with("ann,hw1,1,2027-01-30 10:00", "ann,hw1,1,80")
  _ = run(edit book, course)
  expect what_changed(run(edit book, course, given(marks: "ann,hw1,1,80.01"))[0].text)
    == ["hw1 changed a little, and still rounds to 8%."]
}

test "having no total isn't called a total of 0" {
  expect total_change(none, 0) == "You now have a total, of 0%."
  expect total_change(16, none) == "Your total was 16%, and now you have none."
  expect total_change(none, none) is none
}

test "everyone hears of a new allowance" {
  notes = next_notes(given(), course_json.replace(`"students"`, `"free_days": 4, "students"`))
  expect notes.size == 2
    and what_changed(notes[0].text) == ["Your allowance went from 5 days to 4."]
}
