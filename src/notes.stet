// Brings everyone's standing up to date, and words a note for each student whose standing changed.
import ./allocation
import ./course { Course }
import ./gradebook { Gradebook, Note, Student }
import ./review { Review }
import ./statement { day_count, percent, score_text }
import ./totals

// Returns the new notes, which it has also put in the outbox.
pub fn reallocate_all(edit book: Gradebook, course: Course) -> List<Note> {
  var notes = List<Note>()
  for id in course.students {
    edit student = book.students.get_or_insert(id, Student {})
    if reallocate_one(edit student, course, id) is some(text) {
      notes.push(Note { batch: book.last_batch + 1, student: id, text })
    }
  }

  if not notes.is_empty() { book.last_batch += 1 }
  book.outbox.extend(notes)
  notes
}

fn reallocate_one(edit student: Student, course: Course, id: Str) -> Text? {
  // There's a note exactly when the saved standing changes.
  claim student.standing is not none
  claim if old student.standing is some(before) { (result is none) == (student.standing == before) }

  found = review.review(course, student)
  student.standing = found.now
  if not found.has_changed() { return none }

  summary = statement.summary(course, id, found)
  "{summary}\n{changes(course, found)}\n{statement.details(course, student, found)}"
}

fn changes(course: Course, found: Review) -> Text {
  var text = "What changed\n"
  (before, now) = (found.before, found.now)
  kept = allocation.carried_over(found.works, found.previous)
  can_keep = kept.sum() <= course.free_days

  for at, assignment in course.assignments {
    score = now.places.get(assignment.name)?.score else continue
    if before.places.get(assignment.name)?.score is some(was) {
      if was != score {
        text.add("  {assignment.name} went from {score_text(was)} to {score_text(score)}.\n")
      }
    } else {
      text.add("  {assignment.name} has been marked.\n")
    }

    for line in moves(found, at, kept[at], can_keep) { text.add("  {assignment.name} {line}.\n") }
  }

  allowance_before = before.days_left + found.previous.sum()
  if allowance_before != course.free_days {
    text.add("  Your allowance went from {day_count(allowance_before)} to {course.free_days}.\n")
  }

  if before.total != now.total {
    text.add("  Your total went from {percent(before.total)} to {percent(now.total)}.\n")
  }

  if can_keep and kept != found.allocation.plan {
    unmoved = totals.total(found.works, kept).percent()
    shown = if unmoved == now.total { "a little less" } else { percent(unmoved) }
    text.add("  With your days left as they were, your total would be {shown}.\n")
  }

  text
}

// Says how the days on one assignment went from their previous number, by way of `kept`, to the
// new.
fn moves(found: Review, at: Int, kept: Int, can_keep: Bool) -> List<Text> {
  (work, previous, days) = (found.works[at], found.previous[at], found.allocation.plan[at])
  var lines = List<Text>()
  if kept < previous {
    reason = if kept == work.cap {
      "it can now take at most {work.cap}"
    } else if work.is_extended {
      "your extension leaves less to cover"
    } else {
      "it's less late than was recorded"
    }

    lines.push("gave back {day_count(previous - kept)}, as {reason}")
  }

  if days < kept {
    reason = if can_keep {
      "to save more elsewhere"
    } else {
      "to make the most of a smaller allowance"
    }

    lines.push("gave up {day_count(kept - days)}, {reason}")
  }

  if days > kept { lines.push("took {day_count(days - kept)}") }
  lines
}
