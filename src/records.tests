import ./refusal { Refused }
import ./samples { course_json, given, json_with_sections, problems_with, sample_course }

fn first_run() -> Imported {
  files = given("ann,hw1,1,2027-01-17 10:00", "ann,hw1,1,88.5", "ann,hw1,2027-01-16 23:59")
  read_into(Gradebook {}, sample_course(), files)
}

fn second_run(files: Sheets) -> Imported { read_into(first_run().book, sample_course(), files) }

fn problems(files: Sheets) -> List<Text> { problems_with(first_run().book, sample_course(), files) }

fn anns_entry(imported: Imported) -> Entry { imported.book.student("ann").entry("hw1") }

test "each kind of row is recorded" {
  imported = first_run()
  expect imported.added == 3 and imported.corrections.is_empty()
  expect anns_entry(imported).submissions[1].mark == 88.5
  expect anns_entry(imported).extensions.keys() == [:own]
  expect anns_entry(imported).longest_extension() == WallTime.read("2027-01-16 23:59")
}

test "rows that are already saved change nothing, and a blank mark erases nothing" {
  marks = each("ann,hw1,1,88.50\nann,hw1,1,88.5", "ann,hw1,1,")
  expect second_run(given("ann,hw1,1,2027-01-17 10:00", marks, "ann,hw1,2027-01-16 23:59"))
    == Imported { book: first_run().book }
  expect second_run(given("ann,hw1,1,2027-01-17T15:00:30Z")).corrections.is_empty()
}

test "a later run corrects a record, and a new time keeps its mark" {
  expect second_run(given(marks: "ann,hw1,1,70")).corrections
    == ["the mark for ann's attempt 1 at hw1, from 88.50 to 70.00"]
  expect second_run(given(extensions: "ann,hw1,2027-01-15 23:59")).corrections
    == ["ann's extension for hw1, from 2027-01-16 23:59 to none"]

  moved = second_run(given("ann,hw1,1,2027-01-15 10:00"))
  expect moved.corrections.size == 1 and anns_entry(moved).submissions[1].mark == 88.5
}

test "every bad row is reported with its place" {
  files = given(
    "anne,hw1,1,2027-01-17 10:00\nann,hw9,1,2027-01-17 10:00",
    "ann,hw1,2,50\nann,hw1,1,88.5\nann,hw1,1,60",
    "bob,hw1,2026-01-20 23:59",
  )

  expect problems(files) == [
    `s.csv: line 2: the course has no student "anne"`,
    `s.csv: line 3: the course has no assignment "hw9"`,
    "m.csv: line 2: ann's attempt 2 at hw1 has no submission",
    "m.csv: line 4: the mark for ann's attempt 1 at hw1 is given as both 88.50 and 60.00",
    "e.csv: line 2: 2026-01-20 23:59 is before hw1 is due, at 2027-01-15 23:59",
  ]
}

test "a saved extension can be read again after the due date has moved up to it or past it" {
  moved = Course.parse(course_json.replace("2027-01-15", each("2027-01-16", "2027-01-20")))
  expect read_into(first_run().book, moved, given(extensions: "ann,hw1,2027-01-16 23:59"))
    == Imported { book: first_run().book }
}

test "a withdrawal can be read again, and grants its time if the due date is now earlier" {
  rows = given(extensions: "ann,hw1,2027-01-15 23:59")
  book = second_run(rows).book
  not_earlier = Course.parse(course_json.replace("2027-01-15", each("2027-01-15", "2027-01-20")))
  expect read_into(book, not_earlier, rows) == Imported { book }

  earlier = Course.parse(course_json.replace("2027-01-15", "2027-01-14"))
  expect read_into(book, earlier, rows).corrections
    == ["ann's extension for hw1, from none to 2027-01-15 23:59"]
}

test "one run can't both grant an extension and withdraw it" {
  expect problems(given(extensions: "ann,hw1,2027-01-15 23:59\nann,hw1,2027-01-17 23:59"))
    == ["e.csv: line 3: ann's extension for hw1 is given as both none and 2027-01-17 23:59"]
}

const sections = `"tue": ["bob", "ann"], "honors": ["ann"], "spare": []`

fn with_sections(hw1_due: Str = "2027-01-15") -> Course {
  Course.parse(json_with_sections(sections).replace("2027-01-15", hw1_due))
}

fn section_problems(files: Sheets) -> List<Text> {
  problems_with(Gradebook {}, with_sections(), files)
}

test "a section's wrong row is listed once, however large the section is" {
  cell = each("section:tue", "section:honors", "section:spare")
  files = given(
    "{cell},hw1,1,2027-01-17 10:00",
    "{cell},hw1,1,50\n{cell},hw1,1,",
    "{cell},hw9,2027-01-20 23:59\n{cell},hw1,2027-01-15 23:58",
  )

  misplaced = "\"{cell}\" names a section, which only an extension can do"
  expect section_problems(files) == [
    "s.csv: line 2: {misplaced}",
    "m.csv: line 2: {misplaced}",
    "m.csv: line 3: {misplaced}",
    `e.csv: line 2: the course has no assignment "hw9"`,
    "e.csv: line 3: 2027-01-15 23:58 is before hw1 is due, at 2027-01-15 23:59",
  ]
}

test "a section's name has to match exactly" {
  name = each("wed", "Tue", " tue", "", "ann")
  expect section_problems(given(extensions: "section:{name},hw1,2027-01-20 23:59"))
    == ["e.csv: line 2: the course has no section \"{name}\""]

  cell = each("tue", "Section:tue")
  expect section_problems(given(extensions: "{cell},hw1,2027-01-20 23:59"))
    == ["e.csv: line 2: the course has no student \"{cell}\""]
}

test "in a course with no sections, a section is an unknown student" {
  expect problems(
    given(marks: "section:tue,hw1,1,50", extensions: "section:tue,hw1,2027-01-20 23:59")
  ) == ["m", "e"].map(file => "{file}.csv: line 2: the course has no student \"section:tue\"")
}

test "a row that disagrees with another for the same cell is wrong, and counts for nobody" {
  (cell, first_student) = each(("ann", "ann"), ("section:honors", "ann"), ("section:tue", "bob"))
  rows = ["20", "17", "20"].map(day => "{cell},hw1,2027-01-{day} 23:59").join("\n")
  expect section_problems(given(extensions: rows)) == [
    "e.csv: line 3: {first_student}'s extension for hw1 is given as both 2027-01-20 23:59 and 2027-01-17 23:59",
  ]
}

test "rows for different cells can reach the same student" {
  first = each("ann", "section:honors")
  rows = "{first},hw1,2027-01-20 23:59\nsection:tue,hw1,2027-01-17 23:59\nbob,hw1,2027-01-18 23:59"
  expect section_problems(given(extensions: rows)) == []
}

// Reads each row in a run of its own. A row is a cell and a day in January, as in "ann 20", and hw1
// is due on the 15th.
fn after_runs(rows: [Str]) -> Imported {
  var imported = Imported { book: Gradebook {} }
  for row in rows {
    extensions = "{row.replace(" ", ",hw1,2027-01-")} 23:59"
    imported = read_into(imported.book, with_sections(), given(extensions: extensions))
  }

  imported
}

// Ann's extension after those runs, then the last run's new records and corrections.
fn anns_outcome(rows: [Str]) -> Text {
  imported = after_runs(rows)
  corrections = imported.corrections.map(text => ", {text.replace("'s extension for hw1,", "")}")
  longest = anns_entry(imported).longest_extension().map(until => "{until}") else "none"
  "{longest}, {imported.added} new{corrections.join("")}"
    .replace("2027-01-", "")
    .replace(" 23:59", "")
}

test "a section's row only corrects what that section gave" {
  expect anns_outcome(["ann 20", "section:tue 17"]) == "20, 2 new"
  expect anns_outcome(["ann 16", "section:tue 17"]) == "17, 2 new"
  expect anns_outcome(["ann 20", "section:tue 15"]) == "20, 2 new"
  expect anns_outcome(["ann 20", "section:tue 17", "section:tue 15"])
    == "20, 0 new, bob from 17 to none, ann from 17 to none"
  expect anns_outcome(["ann 16", "section:tue 17", "section:tue 15"])
    == "16, 0 new, bob from 17 to none, ann from 17 to none"
  expect anns_outcome(["section:honors 18", "section:tue 20", "section:tue 17"])
    == "18, 0 new, bob from 20 to 17, ann from 20 to 17"
}

test "a student's row only grants, corrects or withdraws their own extension" {
  expect anns_outcome(["ann 20", "section:tue 17", "ann 15"]) == "17, 0 new, ann from 20 to none"
  expect anns_outcome(["ann 16", "section:tue 20", "ann 17"]) == "20, 0 new, ann from 16 to 17"
  expect anns_outcome(["section:tue 17", "ann 20"]) == "20, 1 new"
  expect anns_outcome(["section:tue 17", "ann 16"]) == "17, 1 new"
  expect anns_outcome(["section:tue 17", "section:honors 18", "ann 15"]) == "18, 1 new"
}

test "reading a row again changes nothing, whatever other rows came between" {
  own = each("ann 15", "ann 16")
  expect anns_outcome([own, "section:tue 17", own]) == "17, 0 new"
  expect anns_outcome(["section:tue 17", "ann 16", "section:tue 17"]) == "17, 0 new"
}

test "a section's row can be read again after the due date has moved up to it or past it" {
  day = each("15", "17")
  book = after_runs(["ann 25", "section:tue 17", "section:tue {day}"]).book
  moved = with_sections(each("2027-01-17", "2027-01-20"))
  expect read_into(book, moved, given(extensions: "section:tue,hw1,2027-01-{day} 23:59"))
    == Imported { book }
}

test "a withdrawal at an old due date is refused once one at the new date has replaced it" {
  cell = each("ann", "section:tue")
  rows = given(extensions: "{cell},hw1,2027-01-15 23:59\n{cell},hw1,2027-01-16 23:59")
  moved = with_sections("2027-01-16")
  book = read_into(after_runs(["{cell} 15"]).book, moved, rows).book
  expect read_into(book, moved, rows) fails Refused {
    problems: ["e.csv: line 2: 2027-01-15 23:59 is before hw1 is due, at 2027-01-16 23:59"],
  }
}

test "a longer extension is pointed out for each assignment that it's on" {
  rows = "section:tue,hw1,2027-02-20 23:59\nsection:tue,hw2,2027-02-20 23:59"
  book = read_into(Gradebook {}, with_sections(), given(extensions: rows)).book
  shorter = given(extensions: "ann,hw2,2027-02-18 23:59\nann,hw1,2027-02-18 23:59")
  expect read_into(book, with_sections(), shorter).longer.map((id, _) => id.assignment)
    == ["hw2", "hw1"]
}
