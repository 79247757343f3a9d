// Runs on the sample course that don't go through main, for reallocation.tests and notes.tests.
import ./course { Course }
import ./gradebook { Gradebook, Note }
import ./reallocation
import ./records { Sheets }
import ./samples { book_with, course_json, sample_course }

// Does what `update` does between loading the gradebook and saving it.
pub fn run(edit book: Gradebook, course: Course, rows: Sheets = Sheets {}) -> List<Note> {
  earlier = copy book
  book = records.read_into(book, course, rows).book
  reallocation.reallocate_all(edit book, earlier, course)
}

// Ann has four days on homework 1, and Bob was on time.
pub fn settled_book() -> Gradebook {
  var book = book_with(
    "ann,hw1,1,2027-01-19 10:00\nbob,hw1,1,2027-01-15 10:00",
    "ann,hw1,1,80\nbob,hw1,1,63",
  )

  _ = run(edit book, sample_course())
  book
}

pub fn next_notes(rows: Sheets, course_text: Str = course_json) -> List<Note> {
  var book = settled_book()
  run(edit book, Course.parse(course_text), rows)
}

// Ann has two days on homework 1. She was four days late with it, but had an extension of two, and
// a worse attempt that was on time.
pub fn extended_book() -> Gradebook {
  var book = book_with(
    "ann,hw1,1,2027-01-15 10:00\nann,hw1,2,2027-01-19 10:00",
    "ann,hw1,1,50\nann,hw1,2,80",
    "ann,hw1,2027-01-17 23:59",
  )

  _ = run(edit book, sample_course())
  book
}
