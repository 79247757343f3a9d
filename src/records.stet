// The rules by which rows of submissions, marks and extensions go into the gradebook.
import csv
import ./course { Course, Percent }
import ./gradebook { Entry, Gradebook, SavedRow, Source, Student, Submission }
import ./sheets { BadRow, Problems, Sheet, each_row }
import ./times { Stamp, WallTime }

pub data Sheets {
  submissions: List<Sheet> = [],
  marks: List<Sheet> = [],
  extensions: List<Sheet> = [],
  as_of: WallTime? = none,  // When they were exported, if the professor said.
}

pub data Extension { student: Text, assignment: Text, until: WallTime }

pub data Imported {
  book: Gradebook,
  added: Int = 0,
  corrections: List<Text> = [],  // It describes each saved record that a row replaced.
  longer: List<Extension> = [],  // The longest extensions that outlast a new or correcting row.
  skipped: Set<Text> = Set(),    // The students who have left, but had rows.
}

type AttemptNumber = Int where it >= 1

data SubmissionRow { student: Text, assignment: Text, attempt: AttemptNumber, submitted: Stamp }
data MarkRow { student: Text, assignment: Text, attempt: AttemptNumber, percent: Percent? }
data ExtensionRow { student: Text, assignment: Text, until: WallTime }

SubmissionRow is csv.Csv
MarkRow is csv.Csv
ExtensionRow is csv.Csv

// `given` has what the rows so far have said, by their source, if they're extensions, and their
// subject. `changes` has each new or correcting row of extensions, once for each of its students.
type Importer {
  course: read Course,
  imported: Imported,
  given: Map<(Source?, Text), Text> = Map(),
  changes: List<Extension> = [],
}

// Whether every submission, mark and extension is still there, though it may have been corrected or
// withdrawn.
spec fn keeps_records(now: Entry, was: Entry) -> Bool {
  (every source: Source { not was.extensions.has(source) or now.extensions.has(source) })
    and every number, saved in was.submissions {
      now.submissions.get(number) is some(kept) and (saved.mark is none or kept.mark is not none)
    }
}

// Whether no record has gone, and the standings and all that's waiting are as they were.
pub spec fn only_adds_records(now: Gradebook, was: Gradebook) -> Bool {
  now.last_batch == was.last_batch
    and now.outbox == was.outbox
    and now.unreported == was.unreported
    and every id: Text {
      identical(now.student(id).standing, was.student(id).standing) and every name: Text {
        keeps_records(now.student(id).entry(name), was.student(id).entry(name))
      }
    }
}

// Whether everyone who isn't in the course is exactly as they were.
pub spec fn only_changes_class(now: Gradebook, was: Gradebook, course: Course) -> Bool {
  every id: Text {
    course.students.has(id) or identical(now.student(id), was.student(id))
  }
}

spec fn changes_nothing(now: Imported, was: Imported) -> Bool {
  identical(now.book, was.book) and now.added == was.added and now.corrections == was.corrections
}

// Whether only those students have changed, and only in what that source gave them.
spec fn only_changes_rows(
  now: Gradebook,
  was: Gradebook,
  students: [Text],
  source: Source,
) -> Bool {
  every id: Text {
    if students.has(id) {
      every name: Text {
        gradebook.only_changes_row(now.student(id).entry(name), was.student(id).entry(name), source)
      }
    } else {
      identical(now.student(id), was.student(id))
    }
  }
}

// Whether each saved extension that has changed has a correction, with its old and new times.
spec fn tells_of_extensions(corrections: [Text], now: Gradebook, was: Gradebook) -> Bool {
  every id: Text, name: Text, source: Source {
    if was.student(id).entry(name).extensions.get(source) is some(before) {
      now.student(id).entry(name).extensions.get(source) is some(after)
        and (row_text(before) == row_text(after)
          or corrections.has(
            correction(extension_subject(id, name), row_text(before), row_text(after))
          ))
    }
  }
}

// Returns the gradebook with every row in it but those of students who have left, or fails with all
// the problems that it found.
pub fn read_into(take book: Gradebook, course: Course, files: Sheets) -> Imported {
  claim if succeeds { only_adds_records(result.book, old book) }
  claim if succeeds { only_changes_class(result.book, old book, course) }
  claim if succeeds { result.book.as_of == (files.as_of else old book.as_of) }

  as_of = files.as_of else book.as_of
  var importer = Importer { course, imported: Imported { book } }
  var problems = Problems()

  // A mark needs its submission, so those are read first.
  each_row<SubmissionRow>(files.submissions, edit problems, row => {
    invariant only_adds_records(importer.imported.book, old book)
    invariant only_changes_class(importer.imported.book, old book, course)

    importer.add_submission(row)
  })

  each_row<MarkRow>(files.marks, edit problems, row => {
    invariant only_adds_records(importer.imported.book, old book)
    invariant only_changes_class(importer.imported.book, old book, course)  // As for the others.

    importer.add_mark(row)
  })

  each_row<ExtensionRow>(files.extensions, edit problems, row => {
    invariant only_adds_records(importer.imported.book, old book)
    invariant only_changes_class(importer.imported.book, old book, course)  // As for the others.

    importer.add_extension(row)
  })

  problems.refuse_if_any()
  importer.imported.book.as_of = as_of
  importer.imported.longer = longer_extensions(importer.imported.book, importer.changes)
  importer.imported
}

// The longest extension of each student for whom it ends later than one of the changes, in the
// order of those changes.
fn longer_extensions(book: Gradebook, changes: [Extension]) -> List<Extension> {
  var longer = Set<Extension>()
  for change in changes {
    entry = book.students.get(change.student)?.entries.get(change.assignment)
    if entry?.longest_extension() is some(until) and until.minutes() > change.until.minutes() {
      longer.add(Extension { ..change, until })
    }
  }

  longer.keys()
}

fn Importer.add_submission(edit self, row: SubmissionRow) {
  claim only_adds_records(@imported.book, old @imported.book)
  claim only_changes_class(@imported.book, old @imported.book, @course)
  claim if (old @imported.book).has_left(row.student, @course) {
    succeeds and changes_nothing(@imported, old @imported)
  }

  if @skip_if_left(row.student) { return }
  saved = @entry(row.student, row.assignment).submissions.get(row.attempt)
  @record(
    "the time of {row.student}'s attempt {row.attempt} at {row.assignment}",
    saved.map(submission => submission.handed_in.text_in(@course.zone)),
    row.submitted.text_in(@course.zone),
  )

  submission = Submission { handed_in: row.submitted, mark: saved?.mark }
  @imported.book.entry(row.student, row.assignment).submissions[row.attempt] = submission
}

fn Importer.add_mark(edit self, row: MarkRow) {
  claim only_adds_records(@imported.book, old @imported.book)
  claim only_changes_class(@imported.book, old @imported.book, @course)
  claim if (old @imported.book).has_left(row.student, @course) {
    succeeds and changes_nothing(@imported, old @imported)
  }

  if @skip_if_left(row.student) { return }
  entry = @entry(row.student, row.assignment)
  mark = row.percent else return  // It hasn't been marked yet.
  attempt = "{row.student}'s attempt {row.attempt} at {row.assignment}"
  saved = entry.submissions.get(row.attempt)
    else fail BadRow { reason: "{attempt} has no submission" }
  @record("the mark for {attempt}", saved.mark.map(percent => "{percent}"), "{mark}")

  submission = Submission { ..saved, mark }
  @imported.book.entry(row.student, row.assignment).submissions[row.attempt] = submission
}

fn Importer.add_extension(edit self, row: ExtensionRow) {
  claim only_adds_records(@imported.book, old @imported.book)
  claim only_changes_class(@imported.book, old @imported.book, @course)
  claim if (old @imported.book).has_left(row.student, @course) {
    succeeds and changes_nothing(@imported, old @imported)
  }

  claim tells_of_extensions(@imported.corrections, @imported.book, old @imported.book)

  // A row changes nobody whom it doesn't name, and takes nothing away that it didn't give.
  claim if section_in(row.student, @course) is some(name) {
    only_changes_rows(
      @imported.book,
      old @imported.book,
      @course.sections.get(name) else [],
      :section(name),
    )
  } else {
    only_changes_rows(@imported.book, old @imported.book, [row.student], :own)
  }

  if @skip_if_left(row.student) { return }
  source = source_of(row.student, @course)
  students = students_in(row.student, @course)
  due = due_time(row.assignment, @course)
  if students.is_empty() { _ = row.outcome(due, last: none) }

  // Everyone is checked first, so that a wrong row doesn't make a later one look wrong too.
  for id in students {
    now = row.outcome(due, @entry(id, row.assignment).extensions.get(source))
    @check_agrees(source, extension_subject(id, row.assignment), row_text(now))
  }

  @save_extensions(students, source, row, due)
}

// Saves the row as that source's, for each of the students.
fn Importer.save_extensions(
  edit self,
  students: [Text],
  source: Source,
  row: ExtensionRow,
  due: WallTime,
) {
  claim only_adds_records(@imported.book, old @imported.book)
  claim only_changes_rows(@imported.book, old @imported.book, students, source)
  claim tells_of_extensions(@imported.corrections, @imported.book, old @imported.book)

  for id in students {
    invariant only_adds_records(@imported.book, old @imported.book)
    invariant only_changes_rows(@imported.book, old @imported.book, students, source)
    invariant tells_of_extensions(@imported.corrections, @imported.book, old @imported.book)

    // An extension that has changed has this row's time, so it can't change a second time.
    invariant every other: Text, name: Text, from: Source {
      saved = @imported.book.student(other).entry(name).extensions.get(from)
      saved == (old @imported.book).student(other).entry(name).extensions.get(from)
        or (saved is some(changed)
          and changed.until == row.until
          and (changed.is_granted or row.until.minutes() <= due.minutes()))
    }

    edit entry = @imported.book.entry(id, row.assignment)
    last = entry.extensions.get(source)
    now = row.outcome(due, last)
    entry.set_row(source, now)

    subject = extension_subject(id, row.assignment)
    before = last.map(saved => row_text(saved))
    @count(subject, before, row_text(now))
    @given[(source, subject)] = row_text(now)
    if before != row_text(now) {
      @changes.push(Extension { student: id, assignment: row.assignment, until: row.until })
    }
  }
}

// What the row comes to, for a student whose last row of the kind was `last`.
fn ExtensionRow.outcome(self, due: WallTime, last: SavedRow?) -> SavedRow {
  // Such a date is a slip, unless it was saved before the due date moved.
  if @until.minutes() < due.minutes() and last?.until != @until {
    fail BadRow { reason: "{@until} is before {@assignment} is due, at {due}" }
  }

  // A row that gives no more time withdraws the extension, unless it's that extension's own row.
  granted = SavedRow { until: @until, is_granted: true }
  SavedRow { until: @until, is_granted: @until.minutes() > due.minutes() or last == granted }
}

fn extension_subject(student: Str, assignment: Str) -> Text {
  "{student}'s extension for {assignment}"
}

fn row_text(row: SavedRow) -> Text {
  if row.is_granted { "{row.until}" } else { "none" }
}

// The section that a `student` cell names. In a course with none, it's just an unknown student.
fn section_in(cell: Str, course: Course) -> Str? {
  if course.sections.is_empty() { none } else { cell.strip_prefix("section:") }
}

fn source_of(cell: Str, course: Course) -> Source {
  if section_in(cell, course) is some(name) { :section(name) } else { :own }
}

// The students whom an extension's `student` cell names.
fn students_in(cell: Str, course: Course) -> List<Text> {
  if section_in(cell, course) is some(name) {
    return course.sections.get(name)
      else fail BadRow { reason: "the course has no section \"{name}\"" }
  }

  check_student(cell, course)
  [cell]
}

fn check_student(cell: Str, course: Course) {
  if course.students.has(cell) { return }
  if section_in(cell, course) is not none {
    fail BadRow { reason: "\"{cell}\" names a section, which only an extension can do" }
  }

  fail BadRow { reason: "the course has no student \"{cell}\"" }
}

fn due_time(assignment: Str, course: Course) -> WallTime {
  course.assignment(assignment)?.due
    else fail BadRow { reason: "the course has no assignment \"{assignment}\"" }
}

// Returns true if the student's row is to be skipped. An export of the whole term still has the
// rows of those who have left, and their records are kept as they were in case they come back.
fn Importer.skip_if_left(edit self, student: Str) -> Bool {
  has_left = @imported.book.has_left(student, @course)
  if has_left { @imported.skipped.add(student) }
  has_left
}

// What the gradebook has so far. It fails for a name that isn't in the course.
fn Importer.entry(self, student: Str, assignment: Str) -> Entry {
  check_student(student, @course)
  _ = due_time(assignment, @course)
  @imported.book.students.get(student)?.entries.get(assignment) else Entry {}
}

// Takes in a row that sets one record to `now`.
fn Importer.record(edit self, subject: Str, before: Text?, now: Str) {
  claim if succeeds and before is some(was) and was != now {
    @imported.corrections == old @imported.corrections + [correction(subject, was, now)]
  } else {
    @imported.corrections == old @imported.corrections
  }

  @check_agrees(none, subject, now)
  @count(subject, before, now)
  @given[(none, subject)] = now
}

// Rows of one run can't correct each other, since nothing says which of them is right. A student's
// own extension and each of their sections' are separate records, so those rows can differ.
fn Importer.check_agrees(self, source: Source?, subject: Str, now: Str) {
  if @given.get((source, subject)) is some(was) and was != now {
    fail BadRow { reason: "{subject} is given as both {was} and {now}" }
  }
}

fn correction(subject: Str, was: Str, now: Str) -> Text { "{subject}, from {was} to {now}" }

// Counts a record as new or as corrected.
fn Importer.count(edit self, subject: Str, before: Text?, now: Str) {
  claim if before is some(was) and was != now {
    @imported.corrections == old @imported.corrections + [correction(subject, was, now)]
  } else {
    @imported.corrections == old @imported.corrections
  }

  if before is some(was) {
    if was != now { @imported.corrections.push(correction(subject, was, now)) }
  } else {
    @imported.added += 1
  }
}
