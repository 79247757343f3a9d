// What `update`, `show` and `grades` print.
import csv
import io
import ./course { Course }
import ./figures
import ./folder
import ./gradebook { Gradebook }
import ./records { Imported }
import ./refusal { refused }
import ./review { Review }
import ./scoring
import ./statement

// `imported.book` is the gradebook that was saved, with the notes and corrections that are waiting.
pub fn print_update(course: Course, imported: Imported) {
  claim if succeeds {
    any io.write_stdout(text) returned _ {
      text == "{update_lines(course, imported).join("\n")}\n".bytes
    }
  }

  io.write_stdout("{update_lines(course, imported).join("\n")}\n")
}

fn update_lines(course: Course, imported: Imported) -> List<Text> {
  // It leaves nothing out.
  claim if imported.book.as_of is some(date) { result.has("As of {date}.") }
  claim every correction in imported.book.unreported { result.has("Corrected {correction}.") }
  claim every entry, until in imported.longer {
    result.has("{entry.student} still has an extension for {entry.assignment} to {until}.")
  }

  claim every note in imported.book.outbox { result.has("  {folder.note_name(note)}") }
  claim every id, _ in imported.book.students {
    if imported.book.has_left(id, course) {
      result.has("Left out {id}, who has records but isn't in course.json.")
    }
  }

  book = imported.book
  var lines = List<Text>()
  if book.as_of is some(date) { lines.push("As of {date}.") }
  lines.push("Read {imported.added.with_noun("new record", "new records")}.")
  for correction in book.unreported { lines.push("Corrected {correction}.") }
  for entry, until in imported.longer {
    lines.push("{entry.student} still has an extension for {entry.assignment} to {until}.")
  }

  // They may have left, but their id may also have been changed by mistake.
  for id, _ in book.students {
    if book.has_left(id, course) {
      lines.push("Left out {id}, who has records but isn't in course.json.")
      if imported.skipped.has(id) { lines.push("Skipped {id}'s rows.") }
    }
  }

  if book.outbox.is_empty() {
    lines.push("Nobody's standing changed.")
  } else {
    lines.push("Wrote {book.outbox.size.with_noun("note", "notes")}:")
    for note in book.outbox { lines.push("  {folder.note_name(note)}") }
  }

  lines
}

pub fn student(course: Course, book: Gradebook, id: Str) -> Text {
  if not course.students.has(id) { fail refused("the course has no student \"{id}\"") }
  statement.statement(course, id, book.student(id), saved_review(course, book, id))
}

pub fn grades(course: Course, book: Gradebook) -> Text {
  var writer = csv.Writer.for_people(',', line_ending: :lf)
  var header: List<Text> = ["student", "total", "days left", "dropped"]
  if book.as_of is not none { header.append(["counted", "days waiting"]) }
  for assignment in course.assignments {
    header.append(["{assignment.name} score", "{assignment.name} days"])
  }

  writer.write_row(header)
  for id in course.students {
    found = saved_review(course, book, id)
    dropped = found.allocation.total.dropped.map(at => "{course.assignments[at].name}") else ""
    total = found.now.shown_total().map(percent => "{percent}") else ""
    var row: List<Text> = [id, total, "{found.now.days_left}", dropped]
    if book.as_of is not none {
      row.push("{figures.counted(course, found.works)}")
      row.push("{figures.days_waiting(course, book.student(id), found.allocation.plan)}")
    }

    for assignment in course.assignments {
      score = found.now.score_on(assignment.name)
      row.push(score.map(counted => "{scoring.rounded(counted)}") else "")
      row.push("{found.now.days_on(assignment.name)}")
    }

    writer.write_row(row)
  }

  writer.take_text()
}

// A report never shows a standing that hasn't been saved, and that the student has no note of.
fn saved_review(course: Course, book: Gradebook, id: Str) -> Review {
  saved = book.student(id)
  found = review.review(course, saved, earlier: saved, as_of: book.as_of)
  if found.has_changed() {
    fail refused("course.json has changed since the last update. Run update")
  }

  found
}
