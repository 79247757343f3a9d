// Brings everyone's standing up to date, and words a note for each student whose standing changed.
import ./allocation
import ./course { Course, Percent }
import ./coursework
import ./gradebook { Entry, Gradebook, Note, Standing, Student }
import ./review { Review }
import ./statement { day_count, percent, score_text }
import ./times { WallTime }
import ./totals

// What a run has for one student.
pub data Outcome { standing: Standing, note: Text? }

// Whether the student has kept their records, and has the standing that those and their days lead
// to. Here and below, `was` has this run's rows in it, and `earlier` is from before they were read.
spec fn is_updated(
  now: Student,
  was: Gradebook,
  earlier: Gradebook,
  course: Course,
  id: Str,
) -> Bool {
  identical(now.entries, was.student(id).entries)
    and now.standing
      == outcome(course, id, was.student(id), earlier.student(id), was.as_of).standing
}

// Whether it's the note that its student's own record leads to.
spec fn is_own_note(note: Note, was: Gradebook, earlier: Gradebook, course: Course) -> Bool {
  course.students.has(note.student)
    and note.batch == was.last_batch + 1
    and outcome(
      course,
      note.student,
      was.student(note.student),
      earlier.student(note.student),
      was.as_of,
    ).note == note.text
}

spec fn notes_owed(id: Str, was: Gradebook, earlier: Gradebook, course: Course) -> Int {
  if outcome(course, id, was.student(id), earlier.student(id), was.as_of).note is none {
    0
  } else {
    1
  }
}

// Whether everyone in the course is up to date, and the date and anyone else are as they were.
pub spec fn are_updated(
  now: Gradebook,
  was: Gradebook,
  earlier: Gradebook,
  course: Course,
) -> Bool {
  now.as_of == was.as_of and every id: Text {
    if course.students.has(id) {
      is_updated(now.student(id), was, earlier, course, id)
    } else {
      identical(now.student(id), was.student(id))
    }
  }
}

// Whether the notes are those that were waiting, and then one for each student who's owed one.
pub spec fn are_all_notes(
  notes: [Note],
  was: Gradebook,
  earlier: Gradebook,
  course: Course,
) -> Bool {
  if not was.outbox.is_prefix_of(notes) { return false }
  added = notes[was.outbox.size..]
  (every note in added { is_own_note(note, was, earlier, course) })
    and every id in course.students {
      added.count(note => note.student == id) == notes_owed(id, was, earlier, course)
    }
}

// Returns the new notes, which it has also put in the outbox.
pub fn reallocate_all(edit book: Gradebook, earlier: Gradebook, course: Course) -> List<Note> {
  claim are_updated(book, old book, earlier, course)
  claim are_all_notes(book.outbox, old book, earlier, course)
  claim book.outbox == old book.outbox + result
  claim book.last_batch == old book.last_batch + if result.is_empty() { 0 } else { 1 }

  proof maps_go_by_entries()
  spec was = book
  var notes = List<Note>()
  for id in course.students {
    invariant every other: Text {
      if course.students.has(other) and not _rest.has(other) {
        is_updated(book.student(other), was, earlier, course, other)
      } else {
        identical(book.student(other), was.student(other))
      }
    }

    invariant every note in notes { is_own_note(note, was, earlier, course) }
    invariant every other in course.students {
      notes.count(note => note.student == other)
        == if _rest.has(other) { 0 } else { notes_owed(other, was, earlier, course) }
    }

    prove identical(book.student(id), was.student(id))
    edit student = book.students.get_or_insert(id, Student {})
    prove identical(student, was.student(id))
    Outcome { standing, note } = outcome(course, id, student, earlier.student(id), book.as_of)
    student.standing = standing
    if note is some(text) {
      notes.push(Note { batch: book.last_batch + 1, student: id, text })
    }
  }

  if not notes.is_empty() { book.last_batch += 1 }
  book.outbox.extend(notes)
  notes
}

// It's given nobody else's records, so a note can't tell of them.
pub fn outcome(
  course: Course,
  id: Str,
  student: Student,
  earlier: Student,
  as_of: WallTime?,
) -> Outcome {
  claim identical(result.standing, review.review(course, student, earlier, as_of).now)

  // There's a note exactly when the standing changes. A new student starts with all their days.
  claim (result.note is none) == review.is_same(result.standing, student.standing
    else Standing { days_left: course.free_days })

  found = review.review(course, student, earlier, as_of)
  if not found.has_changed() { return Outcome { standing: found.now, note: none } }

  summary = statement.summary(course, id, student, found)
  changed = changes(course, student, earlier, found)
  note = "{summary}\n{changed}\n{statement.details(course, student, found)}"
  Outcome { standing: found.now, note }
}

fn changes(course: Course, student: Student, earlier: Student, found: Review) -> Text {
  var text = "What changed\n"
  (before, now) = (found.before, found.now)
  kept = allocation.carried_over(found.works, found.previous)
  can_keep = kept.sum() <= course.free_days

  for at, assignment in course.assignments {
    is_missing = now.missing.has(assignment.name)
    if is_missing != before.missing.has(assignment.name) {
      text.add("  {assignment.name} is {if is_missing { "now" } else { "no longer" }} missing.\n")
    }

    score = now.places.get(assignment.name)?.score else continue
    if before.places.get(assignment.name)?.score is some(was) {
      (from, to) = (score_text(was), score_text(score))
      if from != to {
        text.add("  {assignment.name} went from {from} to {to}.\n")
      } else if was != score {
        text.add("  {assignment.name} changed a little, and still rounds to {to}.\n")
      }
    } else {
      text.add("  {assignment.name} has been marked.\n")
    }

    for line in moves(course, student, earlier, found, at, kept[at], can_keep) {
      text.add("  {assignment.name} {line}.\n")
    }
  }

  // An assignment with no records can be renamed or removed.
  for name in before.missing.keys().sorted() {
    if course.assignment(name) is none {
      text.add("  {name} is no longer missing, as it's no longer in the course.\n")
    }
  }

  allowance_before = before.days_left + found.previous.sum()
  if allowance_before != course.free_days {
    text.add("  Your allowance went from {day_count(allowance_before)} to {course.free_days}.\n")
  }

  if total_change(before.shown_total(), now.shown_total()) is some(line) { text.add("  {line}\n") }

  if can_keep and kept != found.allocation.plan {
    unmoved = totals.total(found.works, kept).percent() else panic("a gain needs some weight")
    shown = if unmoved == now.total { "a little less" } else { percent(unmoved) }

    // Days over a lowered cap have gone from `kept`, although they may have been saving something.
    is_capped = List.filled_by(kept.size, at => found.previous[at] > found.works[at].cap).has(true)
    which = if is_capped { "other days" } else { "days" }
    text.add("  With your {which} left as they were, your total would be {shown}.\n")
  }

  text
}

fn total_change(before: Percent?, now: Percent?) -> Text? {
  match (before, now) {
    (some(from), some(to)) if from != to => "Your total went from {percent(from)} to {percent(to)}."
    (none, some(to)) => "You now have a total, of {percent(to)}."
    (some(from), none) => "Your total was {percent(from)}, and now you have none."
    else => none
  }
}

// Says how the days on one assignment went from their previous number, by way of `kept`, to the
// new.
fn moves(
  course: Course,
  student: Student,
  earlier: Student,
  found: Review,
  at: Int,
  kept: Int,
  can_keep: Bool,
) -> List<Text> {
  (work, previous, days) = (found.works[at], found.previous[at], found.allocation.plan[at])
  if days > previous { return ["took {day_count(days - previous)}"] }

  var lines = List<Text>()
  usable = min(previous, min(work.cap, work.most_days_late()))
  if usable < previous {
    assignment = course.assignments[at]
    was = earlier.entry(assignment.name)
    as_before = Entry { ..was, submissions: student.entry(assignment.name).submissions }
    reason = if usable == work.cap {
      "it can now take at most {work.cap}"
    } else if coursework.work(as_before, was, course, assignment, found.as_of).most_days_late()
        > usable {
      "your extension leaves less to cover"
    } else {
      "it's less late than was recorded"
    }

    lines.push("gave back {day_count(previous - usable)}, as {reason}")
  }

  // After a new extension, an attempt that doesn't count holds no days.
  if kept < usable {
    lines.push("gave back {day_count(usable - kept)}, which would now save nothing there")
  }

  if days < kept {
    reason = if can_keep {
      "to save more elsewhere"
    } else {
      "to make the most of a smaller allowance"
    }

    lines.push("gave up {day_count(kept - days)}, {reason}")
  }

  lines
}
