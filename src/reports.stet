// What `show` and `grades` print.
import csv
import ./course { Course }
import ./figures
import ./gradebook { Gradebook }
import ./refusal { refused }
import ./review { Review }
import ./scoring
import ./statement

pub fn student(course: Course, book: Gradebook, id: Str) -> Text {
  if not course.students.has(id) { fail refused("the course has no student \"{id}\"") }
  statement.statement(course, id, book.student(id), saved_review(course, book, id))
}

pub fn grades(course: Course, book: Gradebook) -> Text {
  var writer = csv.Writer.for_people(',', line_ending: :lf)
  var header: List<Text> = ["student", "total", "days left", "dropped"]
  if book.as_of is not none { header.append(["counted", "days waiting"]) }
  for assignment in course.assignments {
    header.append(["{assignment.name} score", "{assignment.name} days"])
  }

  writer.write_row(header)
  for id in course.students {
    found = saved_review(course, book, id)
    dropped = found.allocation.total.dropped.map(at => "{course.assignments[at].name}") else ""
    total = found.now.shown_total().map(percent => "{percent}") else ""
    var row: List<Text> = [id, total, "{found.now.days_left}", dropped]
    if book.as_of is not none {
      row.push("{figures.counted(course, found.works)}")
      row.push("{figures.days_waiting(course, book.student(id), found.allocation.plan)}")
    }

    for assignment in course.assignments {
      score = found.now.score_on(assignment.name)
      row.push(score.map(counted => "{scoring.rounded(counted)}") else "")
      row.push("{found.now.days_on(assignment.name)}")
    }

    writer.write_row(row)
  }

  writer.take_text()
}

// A report never shows a standing that hasn't been saved, and that the student has no note of.
fn saved_review(course: Course, book: Gradebook, id: Str) -> Review {
  saved = book.student(id)
  found = review.review(course, saved, earlier: saved, as_of: book.as_of)
  if found.has_changed() {
    fail refused("course.json has changed since the last update. Run update")
  }

  found
}
