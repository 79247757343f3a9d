// Brings everyone's standing up to date, and queues a note for each student whose standing changed.
import ./course { Course }
import ./gradebook { Gradebook, Note, Standing, Student }
import ./notes
import ./review
import ./times { WallTime }

// What a run has for one student.
pub data Outcome { standing: Standing, note: Text? }

// Whether the student has kept their records, and has the standing that those and their days lead
// to. Here and below, `was` has this run's rows in it, and `earlier` is from before they were read.
spec fn is_updated(
  now: Student,
  was: Gradebook,
  earlier: Gradebook,
  course: Course,
  id: Str,
) -> Bool {
  identical(now.entries, was.student(id).entries)
    and now.standing
      == outcome(course, id, was.student(id), earlier.student(id), was.as_of).standing
}

// Whether it's the note that its student's own record leads to.
spec fn is_own_note(note: Note, was: Gradebook, earlier: Gradebook, course: Course) -> Bool {
  course.students.has(note.student)
    and note.batch == was.last_batch + 1
    and outcome(
      course,
      note.student,
      was.student(note.student),
      earlier.student(note.student),
      was.as_of,
    ).note == note.text
}

spec fn notes_owed(id: Str, was: Gradebook, earlier: Gradebook, course: Course) -> Int {
  if outcome(course, id, was.student(id), earlier.student(id), was.as_of).note is none {
    0
  } else {
    1
  }
}

// Whether everyone in the course is up to date, and the date and anyone else are as they were.
pub spec fn are_updated(
  now: Gradebook,
  was: Gradebook,
  earlier: Gradebook,
  course: Course,
) -> Bool {
  now.as_of == was.as_of and every id: Text {
    if course.students.has(id) {
      is_updated(now.student(id), was, earlier, course, id)
    } else {
      identical(now.student(id), was.student(id))
    }
  }
}

// Whether the outbox has the notes that were waiting, and then one for each student who's owed one.
pub spec fn are_all_notes(
  outbox: [Note],
  was: Gradebook,
  earlier: Gradebook,
  course: Course,
) -> Bool {
  if not was.outbox.is_prefix_of(outbox) { return false }
  added = outbox[was.outbox.size..]
  (every note in added { is_own_note(note, was, earlier, course) })
    and every id in course.students {
      added.count(note => note.student == id) == notes_owed(id, was, earlier, course)
    }
}

// Returns the new notes, which it has also put in the outbox.
pub fn reallocate_all(edit book: Gradebook, earlier: Gradebook, course: Course) -> List<Note> {
  claim are_updated(book, old book, earlier, course)
  claim are_all_notes(book.outbox, old book, earlier, course)
  claim book.outbox == old book.outbox + result
  claim book.last_batch == old book.last_batch + if result.is_empty() { 0 } else { 1 }

  proof maps_go_by_entries()
  spec was = book
  var new_notes = List<Note>()
  for id in course.students {
    invariant every other: Text {
      if course.students.has(other) and not _rest.has(other) {
        is_updated(book.student(other), was, earlier, course, other)
      } else {
        identical(book.student(other), was.student(other))
      }
    }

    invariant every note in new_notes { is_own_note(note, was, earlier, course) }
    invariant every other in course.students {
      new_notes.count(note => note.student == other)
        == if _rest.has(other) { 0 } else { notes_owed(other, was, earlier, course) }
    }

    prove identical(book.student(id), was.student(id))
    edit student = book.students.get_or_insert(id, Student {})
    prove identical(student, was.student(id))
    Outcome { standing, note } = outcome(course, id, student, earlier.student(id), book.as_of)
    student.standing = standing
    if note is some(text) {
      new_notes.push(Note { batch: book.last_batch + 1, student: id, text })
    }
  }

  if not new_notes.is_empty() { book.last_batch += 1 }
  book.outbox.extend(new_notes)
  new_notes
}

// It's given nobody else's records, so a note can't tell of them.
pub fn outcome(
  course: Course,
  id: Str,
  student: Student,
  earlier: Student,
  as_of: WallTime?,
) -> Outcome {
  claim identical(result.standing, review.review(course, student, earlier, as_of).now)

  // There's a note exactly when the standing changes. A new student starts with all their days.
  claim (result.note is none) == review.is_same(result.standing, student.standing
    else Standing { days_left: course.free_days })

  found = review.review(course, student, earlier, as_of)
  if not found.has_changed() { return Outcome { standing: found.now, note: none } }
  Outcome { standing: found.now, note: notes.text(course, id, student, earlier, found) }
}
