import ./coursework
import ./records { Sheets }
import ./sample_runs { extended_book, next_notes, run, settled_book }
import ./samples { course_json, given, sample_course }
import ./totals

test "a run that changes nothing writes no note, and starts no batch" {
  var book = settled_book()
  expect book.outbox.map(note => (note.batch, note.student)) == [(1, "ann"), (1, "bob")]
  expect run(edit book, sample_course()).is_empty()
  expect book == settled_book()
}

test "a note is the same whatever other students have done" {
  alone = next_notes(given(marks: "ann,hw1,1,85"))
  together = next_notes(given("bob,hw2,1,2027-02-16 10:00", "ann,hw1,1,85\nbob,hw2,1,41"))
  expect together.size == 2 and together[0] == alone[0]
  expect not together[0].text.contains("bob") and not together[1].text.contains("ann")
}

test "a tie leaves the days where they were, under an extension from an earlier run" {
  var book = extended_book()
  notes = run(edit book, sample_course(), given(marks: "ann,hw1,1,80"))
  expect book.student("ann").standing?.days_on("hw1") == 2
  expect notes.is_empty()
}

test "a student who has left the course keeps their records, and gets no note" {
  course = Course.parse(course_json.replace(`"ann", `, "").replace("60", "50"))
  var book = settled_book()
  expect run(edit book, course).map(note => note.student) == ["bob"]
  expect book.student("ann") == settled_book().student("ann")
}

// A whole term, in which every event is followed by a run.
type Who = ann | bob
type Task = Int where 0 <= it <= 3
type Lateness = Int where 0 <= it <= 6
type Grade = Int where 0 <= it <= 2

type Event =
  | hand_in(Who, Task, is_resubmission: Bool, Lateness, Grade)
  | extend(Who, Task, Lateness)

fn Event.rows(self, course: Course) -> Sheets {
  match self {
    :hand_in(who, task, is_resubmission, late, grade) => {
      attempt = "{who},{course.assignments[task].name},{if is_resubmission { 2 } else { 1 }}"
      given("{attempt},{days_after_due(task, late)}", "{attempt},{60 + 20 * grade}")
    }
    :extend(who, task, days) =>
      given(extensions: "{who},{course.assignments[task].name},{days_after_due(task, days)}")
  }
}

fn days_after_due(task: Task, days: Lateness) -> Text {
  "2027-0{task + 1}-{15 + days} {if task == 3 { "17:00" } else { "23:59" }}"
}

test "the saved standings keep the rules through a whole term" (events: List<Event>) {
  course = sample_course()
  var book = Gradebook {}
  _ = run(edit book, course)

  // The latest that each student has been with each assignment, and their extension, in days.
  var latest = Map<(Who, Int), Int>(), granted = Map<(Who, Int), Int>()
  for event in events {
    match event {
      :hand_in(who, task, _, late, _) =>
        latest[(who, task)] = max(latest.get((who, task)) else 0, late)
      :extend(who, task, days) => granted[(who, task)] = days
    }

    earlier = copy book
    notes = run(edit book, course, event.rows(course))
    for who in Who.all {
      before = earlier.student(who.name).standing else panic("every run saves a standing")
      now = book.student(who.name).standing else panic("every run saves a standing")
      expect notes.count(note => note.student == who.name) == if now == before { 0 } else { 1 }

      plan = course.assignments.map(assignment => now.days_on(assignment.name))
      expect plan.sum() + now.days_left == 5 and now.days_on("hw2") <= 2
      for task, days in plan {
        expect days <= max((latest.get((who, task)) else 0) - (granted.get((who, task)) else 0), 0)
      }

      works =
        coursework.works(book.student(who.name), earlier.student(who.name), course, as_of: none)
      unmoved = course.assignments.map(assignment => before.days_on(assignment.name))
      expect totals.total(works, unmoved).percent() is some(total) and now.total >= total
    }

    expect run(edit book, course).is_empty()
  }
}
