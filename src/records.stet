// The rules by which rows of submissions, marks and extensions go into the gradebook.
import csv
import ./course { Course, Percent }
import ./gradebook { Entry, Gradebook, SavedRow, Source, Student, Submission }
import ./sheets { BadRow, Problems, Sheet, each_row }
import ./times { Stamp, WallTime }

pub data Sheets {
  submissions: List<Sheet> = [],
  marks: List<Sheet> = [],
  extensions: List<Sheet> = [],
  as_of: WallTime? = none,  // When they were exported, if the professor said.
}

// Names one student's entry for one assignment.
pub data EntryId { student: Text, assignment: Text }

// `longer` has the longest extension of each entry in which that outlasts a new or corrected one.
pub data Imported {
  book: Gradebook,
  added: Int = 0,
  corrections: List<Text> = [],  // It describes each saved record that a row replaced.
  longer: Map<EntryId, WallTime> = Map(),
  skipped: Set<Text> = Set(),  // The students who have left, but had rows.
}

type AttemptNumber = Int where it >= 1

data SubmissionRow { student: Text, assignment: Text, attempt: AttemptNumber, submitted: Stamp }
data MarkRow { student: Text, assignment: Text, attempt: AttemptNumber, percent: Percent? }
data ExtensionRow { student: Text, assignment: Text, until: WallTime }

SubmissionRow is csv.Csv
MarkRow is csv.Csv
ExtensionRow is csv.Csv

// Names one thing that a row can set. Each source's extension is a record of its own.
type Record =
  | time(EntryId, AttemptNumber)
  | mark(EntryId, AttemptNumber)
  | extension(EntryId, Source)

// A record's saved value, if it has one, and the value that a row gives it. Both are written as the
// report would write them, and a row changes the record if they differ.
data Reading { record: Record, before: Text?, now: Text }

// `given` has the value that this run's rows have given each record so far. `changed_extensions`
// has each extension that they added or corrected, with the time in its row.
type Importer {
  course: read Course,
  imported: Imported,
  given: Map<Record, Text> = Map(),
  changed_extensions: List<(EntryId, WallTime)> = [],
}

// Whether every submission, mark and extension is still there, though it may have been corrected or
// withdrawn.
spec fn keeps_records(now: Entry, was: Entry) -> Bool {
  (every source: Source { not was.extensions.has(source) or now.extensions.has(source) })
    and every number, saved in was.submissions {
      now.submissions.get(number) is some(kept) and (saved.mark is none or kept.mark is not none)
    }
}

// Whether no record has gone, and the standings and all that's waiting are as they were.
pub spec fn only_adds_records(now: Gradebook, was: Gradebook) -> Bool {
  now.last_batch == was.last_batch
    and now.outbox == was.outbox
    and now.unreported == was.unreported
    and every id: Text {
      identical(now.student(id).standing, was.student(id).standing) and every name: Text {
        keeps_records(now.student(id).entry(name), was.student(id).entry(name))
      }
    }
}

// Whether everyone who isn't in the course is exactly as they were.
pub spec fn only_changes_class(now: Gradebook, was: Gradebook, course: Course) -> Bool {
  every id: Text {
    course.students.has(id) or identical(now.student(id), was.student(id))
  }
}

spec fn changes_nothing(now: Imported, was: Imported) -> Bool {
  identical(now.book, was.book) and now.added == was.added and now.corrections == was.corrections
}

// Whether only those students have changed, and only in what that source gave them.
spec fn only_changes_rows(
  now: Gradebook,
  was: Gradebook,
  students: [Text],
  source: Source,
) -> Bool {
  every id: Text {
    if students.has(id) {
      every name: Text {
        gradebook.only_changes_row(now.student(id).entry(name), was.student(id).entry(name), source)
      }
    } else {
      identical(now.student(id), was.student(id))
    }
  }
}

// Whether each saved extension that has changed has a correction, with its old and new times.
spec fn tells_of_extensions(corrections: [Text], now: Gradebook, was: Gradebook) -> Bool {
  every id: Text, name: Text, source: Source {
    record = Record.extension(EntryId { student: id, assignment: name }, source)
    if was.student(id).entry(name).extensions.get(source) is some(before) {
      now.student(id).entry(name).extensions.get(source) is some(after)
        and (row_text(before) == row_text(after)
          or corrections.has(correction(record, row_text(before), row_text(after))))
    }
  }
}

spec fn correction_owed(reading: Reading) -> Text? {
  was = try reading.before
  if was == reading.now { none } else { correction(reading.record, was, reading.now) }
}

// Returns the gradebook with every row in it but those of students who have left, or fails with all
// the problems that it found.
pub fn read_into(take book: Gradebook, course: Course, files: Sheets) -> Imported {
  claim if succeeds { only_adds_records(result.book, old book) }
  claim if succeeds { only_changes_class(result.book, old book, course) }
  claim if succeeds { result.book.as_of == (files.as_of else old book.as_of) }

  as_of = files.as_of else book.as_of
  var importer = Importer { course, imported: Imported { book } }
  var problems = Problems()

  // A mark needs its submission, so those are read first.
  each_row<SubmissionRow>(files.submissions, edit problems, row => {
    invariant only_adds_records(importer.imported.book, old book)
    invariant only_changes_class(importer.imported.book, old book, course)

    importer.add_submission(row)
  })

  each_row<MarkRow>(files.marks, edit problems, row => {
    invariant only_adds_records(importer.imported.book, old book)
    invariant only_changes_class(importer.imported.book, old book, course)

    importer.add_mark(row)
  })

  each_row<ExtensionRow>(files.extensions, edit problems, row => {
    invariant only_adds_records(importer.imported.book, old book)
    invariant only_changes_class(importer.imported.book, old book, course)  // As for any other row.

    importer.add_extension(row)
  })

  problems.refuse_if_any()
  importer.imported.book.as_of = as_of
  importer.imported.longer = longer_extensions(importer.imported.book, importer.changed_extensions)
  importer.imported
}

// They come in the order of the changes that they outlast.
fn longer_extensions(book: Gradebook, changed: [(EntryId, WallTime)]) -> Map<EntryId, WallTime> {
  var longer = Map<EntryId, WallTime>()
  for (id, until) in changed {
    longest = saved_entry(book, id)?.longest_extension() else continue
    if longest.minutes() > until.minutes() { longer[id] = longest }
  }

  longer
}

fn Importer.add_submission(edit self, row: SubmissionRow) {
  claim only_adds_records(@imported.book, old @imported.book)
  claim only_changes_class(@imported.book, old @imported.book, @course)
  claim if (old @imported.book).has_left(row.student, @course) {
    succeeds and changes_nothing(@imported, old @imported)
  }

  if @skip_if_left(row.student) { return }
  id = EntryId { student: row.student, assignment: row.assignment }
  check_names(id, @course)
  saved = saved_entry(@imported.book, id)?.submissions.get(row.attempt)
  before = saved.map(submission => submission.handed_in.text_in(@course.zone))
  now = row.submitted.text_in(@course.zone)
  @take_in([Reading { record: :time(id, row.attempt), before, now }])

  submission = Submission { handed_in: row.submitted, mark: saved?.mark }
  @imported.book.entry(row.student, row.assignment).submissions[row.attempt] = submission
}

fn Importer.add_mark(edit self, row: MarkRow) {
  claim only_adds_records(@imported.book, old @imported.book)
  claim only_changes_class(@imported.book, old @imported.book, @course)
  claim if (old @imported.book).has_left(row.student, @course) {
    succeeds and changes_nothing(@imported, old @imported)
  }

  if @skip_if_left(row.student) { return }
  id = EntryId { student: row.student, assignment: row.assignment }
  check_names(id, @course)
  mark = row.percent else return  // It hasn't been marked yet.
  saved = saved_entry(@imported.book, id)?.submissions.get(row.attempt)
    else fail BadRow { reason: "{attempt_name(id, row.attempt)} has no submission" }
  before = saved.mark.map(percent => "{percent}")
  @take_in([Reading { record: :mark(id, row.attempt), before, now: "{mark}" }])

  submission = Submission { ..saved, mark }
  @imported.book.entry(row.student, row.assignment).submissions[row.attempt] = submission
}

fn Importer.add_extension(edit self, row: ExtensionRow) {
  claim only_adds_records(@imported.book, old @imported.book)
  claim only_changes_class(@imported.book, old @imported.book, @course)
  claim if (old @imported.book).has_left(row.student, @course) {
    succeeds and changes_nothing(@imported, old @imported)
  }

  claim tells_of_extensions(@imported.corrections, @imported.book, old @imported.book)

  // A row changes nobody whom it doesn't name, and takes nothing away that it didn't give.
  claim if section_in(row.student, @course) is some(name) {
    only_changes_rows(
      @imported.book,
      old @imported.book,
      @course.sections.get(name) else [],
      :section(name),
    )
  } else {
    only_changes_rows(@imported.book, old @imported.book, [row.student], :own)
  }

  if @skip_if_left(row.student) { return }
  source = source_of(row.student, @course)
  students = students_in(row.student, @course)
  due = @course.assignment(row.assignment)?.due else fail no_such_assignment(row.assignment)
  ids = students.map(student => EntryId { student, assignment: row.assignment })
  saved = ids.map(id => saved_entry(@imported.book, id)?.extensions.get(source))
  row.check_not_early(due, saved)

  outcomes = saved.map(last => row.outcome(due, last))
  readings = List.filled_by(ids.size, at => Reading {
    record: :extension(ids[at], source),
    before: saved[at].map(last => row_text(last)),
    now: row_text(outcomes[at]),
  })

  @take_in(readings)
  for at, id in ids {
    invariant only_changes_rows(@imported.book, old @imported.book, students, source)

    @imported.book.entry(id.student, id.assignment).set_row(source, outcomes[at])
    if readings[at].before != readings[at].now { @changed_extensions.push((id, row.until)) }
  }
}

// A time before the due date is a slip, unless it was saved before the due date moved. `saved` has
// the last row from the same source for each student whom this one names, who may be nobody.
fn ExtensionRow.check_not_early(self, due: WallTime, saved: [SavedRow?]) {
  is_repeat = not saved.is_empty() and saved.all(last => last?.until == @until)
  if @until.minutes() < due.minutes() and not is_repeat {
    fail BadRow { reason: "{@until} is before {@assignment} is due, at {due}" }
  }
}

// What the row comes to, for a student whose last row from the same source was `last`. One that
// gives no more time withdraws the extension, unless it's that extension's own row.
fn ExtensionRow.outcome(self, due: WallTime, last: SavedRow?) -> SavedRow {
  granted = SavedRow { until: @until, is_granted: true }
  SavedRow { until: @until, is_granted: @until.minutes() > due.minutes() or last == granted }
}

// Returns true if the student's row is to be skipped. An export of the whole term still has the
// rows of those who have left, and their records are kept as they were in case they come back.
fn Importer.skip_if_left(edit self, student: Str) -> Bool {
  has_left = @imported.book.has_left(student, @course)
  if has_left { @imported.skipped.add(student) }
  has_left
}

// Counts each of one row's records as new or corrected, or fails if an earlier row disagrees. Rows
// of one run can't correct each other, since nothing says which of them is right.
fn Importer.take_in(edit self, readings: [Reading]) {
  claim if succeeds {
    @imported.corrections
      == old @imported.corrections + readings.filter_map(reading => correction_owed(reading))
  } else {
    @imported.corrections == old @imported.corrections
  }

  // They're all checked first, so that a wrong row doesn't make a later one look wrong too.
  for reading in readings {
    if @given.get(reading.record) is some(was) and was != reading.now {
      fail BadRow { reason: "{reading.record.name()} is given as both {was} and {reading.now}" }
    }
  }

  for reading in readings {
    @given[reading.record] = reading.now
    if reading.before is some(was) {
      if was != reading.now {
        @imported.corrections.push(correction(reading.record, was, reading.now))
      }
    } else {
      @imported.added += 1
    }
  }
}

fn saved_entry(book: Gradebook, id: EntryId) -> read Entry? {
  book.students.get(id.student)?.entries.get(id.assignment)
}

// The section that a `student` cell names. In a course with none, it's just an unknown student.
fn section_in(cell: Str, course: Course) -> Str? {
  if course.sections.is_empty() { none } else { cell.strip_prefix("section:") }
}

fn source_of(cell: Str, course: Course) -> Source {
  if section_in(cell, course) is some(name) { :section(name) } else { :own }
}

// The students whom an extension's `student` cell names.
fn students_in(cell: Str, course: Course) -> List<Text> {
  if section_in(cell, course) is some(name) {
    return course.sections.get(name)
      else fail BadRow { reason: "the course has no section \"{name}\"" }
  }

  check_student(cell, course)
  [cell]
}

fn check_student(cell: Str, course: Course) {
  if course.students.has(cell) { return }
  if section_in(cell, course) is not none {
    fail BadRow { reason: "\"{cell}\" names a section, which only an extension can do" }
  }

  fail BadRow { reason: "the course has no student \"{cell}\"" }
}

fn check_names(id: EntryId, course: Course) {
  check_student(id.student, course)
  if course.assignment(id.assignment) is none { fail no_such_assignment(id.assignment) }
}

fn no_such_assignment(name: Str) -> BadRow {
  BadRow { reason: "the course has no assignment \"{name}\"" }
}

// What the report and the refusals call it.
fn Record.name(self) -> Text {
  match self {
    :time(id, attempt) => "the time of {attempt_name(id, attempt)}"
    :mark(id, attempt) => "the mark for {attempt_name(id, attempt)}"
    :extension(id, _) => "{id.student}'s extension for {id.assignment}"
  }
}

fn attempt_name(id: EntryId, attempt: AttemptNumber) -> Text {
  "{id.student}'s attempt {attempt} at {id.assignment}"
}

fn correction(record: Record, was: Str, now: Str) -> Text { "{record.name()}, from {was} to {now}" }

fn row_text(row: SavedRow) -> Text {
  if row.is_granted { "{row.until}" } else { "none" }
}
