import ./records { Sheets }
import ./samples { book_with, course_json, given, sample_course, what_changed }

// Does what `update` does between loading the gradebook and saving it.
fn run(edit book: Gradebook, course: Course, rows: Sheets = Sheets {}) -> List<Note> {
  earlier = copy book
  book = records.read_into(book, course, rows).book
  reallocate_all(edit book, earlier, course)
}

// Ann has four days on homework 1, and Bob was on time.
fn settled_book() -> Gradebook {
  var book = book_with(
    "ann,hw1,1,2027-01-19 10:00\nbob,hw1,1,2027-01-15 10:00",
    "ann,hw1,1,80\nbob,hw1,1,63",
  )

  _ = run(edit book, sample_course())
  book
}

fn next_notes(rows: Sheets, course_text: Str = course_json) -> List<Note> {
  var book = settled_book()
  run(edit book, Course.parse(course_text), rows)
}

test "a run that changes nothing writes no note, and starts no batch" {
  var book = settled_book()
  expect book.outbox.map(note => (note.batch, note.student)) == [(1, "ann"), (1, "bob")]
  expect run(edit book, sample_course()).is_empty()
  expect book == settled_book()
}

test "only the student whose standing changed gets a note, which says why days moved" {
  notes = next_notes(given("ann,project,1,2027-04-18 09:00", "ann,project,1,90"))
  expect notes.map(note => (note.batch, note.student)) == [(2, "ann")]
  expect what_changed(notes[0].text) == [
    "hw1 went from 80% to 60%.",
    "hw1 gave up 2 days, to save more elsewhere.",
    "project has been marked.",
    "project took 3 days.",
    "Your total went from 16% to 66%.",
    "With your days left as they were, your total would be 43%.",
  ]
}

test "a note is the same whatever other students have done" {
  alone = next_notes(given(marks: "ann,hw1,1,85"))
  together = next_notes(given("bob,hw2,1,2027-02-16 10:00", "ann,hw1,1,85\nbob,hw2,1,41"))
  expect together.size == 2 and together[0] == alone[0]
  expect not together[0].text.contains("bob") and not together[1].text.contains("ann")
}

test "days that come back have their reason" {
  expect what_changed(next_notes(given(extensions: "ann,hw1,2027-01-18 23:59"))[0].text)
    == ["hw1 gave back 3 days, as your extension leaves less to cover."]
  expect what_changed(next_notes(given("ann,hw1,1,2027-01-18 10:00"))[0].text)
    == ["hw1 gave back 1 day, as it's less late than was recorded."]

  capped = course_json.replace(`"hw1",`, `"hw1", "cap": 3,`)
  expect what_changed(next_notes(given(), capped)[0].text)
    .has("hw1 gave back 1 day, as it can now take at most 3.")
}

// Ann has two days on homework 1. She was four days late with it, but had an extension of two, and
// a worse attempt that was on time.
fn extended_book() -> Gradebook {
  var book = book_with(
    "ann,hw1,1,2027-01-15 10:00\nann,hw1,2,2027-01-19 10:00",
    "ann,hw1,1,50\nann,hw1,2,80",
    "ann,hw1,2027-01-17 23:59",
  )

  _ = run(edit book, sample_course())
  book
}

fn changes_after_extension(rows: Sheets) -> List<Text> {
  var book = extended_book()
  what_changed(run(edit book, sample_course(), rows)[0].text)
}

test "a tie leaves the days where they were, under an extension from an earlier run" {
  var book = extended_book()
  notes = run(edit book, sample_course(), given(marks: "ann,hw1,1,80"))
  expect book.student("ann").standing?.days_on("hw1") == 2
  expect notes.is_empty()
}

// This extension is new, but leaves as many days to cover.
const hour_longer = "ann,hw1,2027-01-18 00:59"

test "an extension isn't given as the reason when it isn't one" {
  expect changes_after_extension(given(marks: "ann,hw1,1,80", extensions: hour_longer))
    == ["hw1 gave back 2 days, which would now save nothing there."]
  expect changes_after_extension(given("ann,hw1,2,2027-01-15 11:00"))
    == ["hw1 gave back 2 days, as it's less late than was recorded."]
}

test "a corrected time isn't put down to an extension from an earlier run" {
  expect changes_after_extension(given("ann,hw1,2,2027-01-18 10:00"))
    == ["hw1 gave back 1 day, as it's less late than was recorded."]
}

test "an assignment that ends up with more days isn't said to give any back" {
  rows = given("ann,hw1,3,2027-01-22 10:00", "ann,hw1,1,90\nann,hw1,3,100", hour_longer)
  expect changes_after_extension(rows) == [
    "hw1 went from 80% to 100%.",
    "hw1 took 3 days.",
    "Your total went from 16% to 20%.",
    "With your days left as they were, your total would be 18%.",
  ]
}

test "a total that's worked out under a lower cap isn't said to be that of the old days" {
  capped = course_json.replace(`"hw1",`, `"hw1", "cap": 3,`)
  notes = next_notes(given("ann,hw3,1,2027-03-16 10:00", "ann,hw3,1,90"), capped)

  // With all four days still on homework 1, it would be 32.2%.
  expect what_changed(notes[0].text).last()
    == "With your other days left as they were, your total would be 30.6%."
}

test "a score that changes by too little to show isn't said to go from a figure to itself" {
  course = Course.parse(course_json.replace("10, 25, 50, 100", "90"))
  var book = book_with("ann,hw1,1,2027-01-30 10:00", "ann,hw1,1,80")
  _ = run(edit book, course)
  expect what_changed(run(edit book, course, given(marks: "ann,hw1,1,80.01"))[0].text)
    == ["hw1 changed a little, and still rounds to 8%."]
}

test "having no total isn't called a total of 0" {
  expect total_change(none, 0) == "You now have a total, of 0%."
  expect total_change(16, none) == "Your total was 16%, and now you have none."
  expect total_change(none, none) is none
}

test "everyone hears of a new allowance" {
  notes = next_notes(given(), course_json.replace(`"students"`, `"free_days": 4, "students"`))
  expect notes.size == 2
    and what_changed(notes[0].text) == ["Your allowance went from 5 days to 4."]
}

test "a student who has left the course keeps their records, and gets no note" {
  course = Course.parse(course_json.replace(`"ann", `, "").replace("60", "50"))
  var book = settled_book()
  expect run(edit book, course).map(note => note.student) == ["bob"]
  expect book.student("ann") == settled_book().student("ann")
}

// A whole term, in which every event is followed by a run.
type Who = ann | bob
type Task = Int where 0 <= it <= 3
type Lateness = Int where 0 <= it <= 6
type Grade = Int where 0 <= it <= 2

type Event =
  | hand_in(Who, Task, is_resubmission: Bool, Lateness, Grade)
  | extend(Who, Task, Lateness)

fn Event.rows(self, course: Course) -> Sheets {
  match self {
    :hand_in(who, task, is_resubmission, late, grade) => {
      attempt = "{who},{course.assignments[task].name},{if is_resubmission { 2 } else { 1 }}"
      given("{attempt},{days_after_due(task, late)}", "{attempt},{60 + 20 * grade}")
    }
    :extend(who, task, days) =>
      given(extensions: "{who},{course.assignments[task].name},{days_after_due(task, days)}")
  }
}

fn days_after_due(task: Task, days: Lateness) -> Text {
  "2027-0{task + 1}-{15 + days} {if task == 3 { "17:00" } else { "23:59" }}"
}

test "the saved standings keep the rules through a whole term" (events: List<Event>) {
  course = sample_course()
  var book = Gradebook {}
  _ = run(edit book, course)

  // The latest that each student has been with each assignment, and their extension, in days.
  var latest = Map<(Who, Int), Int>(), granted = Map<(Who, Int), Int>()
  for event in events {
    match event {
      :hand_in(who, task, _, late, _) =>
        latest[(who, task)] = max(latest.get((who, task)) else 0, late)
      :extend(who, task, days) => granted[(who, task)] = days
    }

    earlier = copy book
    notes = run(edit book, course, event.rows(course))
    for who in Who.all {
      before = earlier.student(who.name).standing else panic("every run saves a standing")
      now = book.student(who.name).standing else panic("every run saves a standing")
      expect notes.count(note => note.student == who.name) == if now == before { 0 } else { 1 }

      plan = course.assignments.map(assignment => now.days_on(assignment.name))
      expect plan.sum() + now.days_left == 5 and now.days_on("hw2") <= 2
      for task, days in plan {
        expect days <= max((latest.get((who, task)) else 0) - (granted.get((who, task)) else 0), 0)
      }

      works =
        coursework.works(book.student(who.name), earlier.student(who.name), course, as_of: none)
      unmoved = course.assignments.map(assignment => before.days_on(assignment.name))
      expect totals.total(works, unmoved).percent() is some(total) and now.total >= total
    }

    expect run(edit book, course).is_empty()
  }
}
