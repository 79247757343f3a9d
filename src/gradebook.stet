// What's saved from one run to the next.
import json { Json }
import ./course { Course, Days, Percent }
import ./scoring { Score }
import ./times { Stamp, WallTime }

part entry_format

pub data Submission { handed_in: Stamp, mark: Percent? = none }

// What a row of extensions came to. One that grants nothing is kept too, as it may be read again.
pub data SavedRow { until: WallTime, is_granted: Bool }

// Where an extension came from: the student's own row, or a row for the section of that name.
pub type Source = own | section(Text)

// One student's record for one assignment. Submissions are found by their attempt's number. Each
// source's last row is kept apart, so that a row can't take away time that came from elsewhere.
pub data Entry {
  submissions: Map<Int, Submission> = Map(),
  extensions: Map<Source, SavedRow> = Map(),
}

pub data Place { days: Days, score: Score }

// Where a student stood after a run. It has a place for each assignment with a mark, by name.
pub data Standing {
  places: Map<Text, Place> = Map(),
  days_left: Days,
  total: Percent = 0,
  has_total: Bool = true,      // If no weight counts, this is false and `total` is 0.
  missing: Set<Text> = Set(),  // The assignments' names.
}

// Entries are found by their assignment's name.
pub data Student { entries: Map<Text, Entry> = Map(), standing: Standing? = none }

// The notes of one run make up a batch.
pub data Note { batch: Int, student: Text, text: Text }

// A note is saved in `outbox` together with the standing that it reports, and stays there until it
// has a file of its own and has been listed. So a crash can't lose it, or leave a note about a
// change that wasn't saved. Corrections wait in `unreported` in the same way.
pub data Gradebook {
  students: Map<Text, Student> = Map(),
  last_batch: Int = 0,
  outbox: List<Note> = [],
  unreported: List<Text> = [],
  as_of: WallTime? = none,  // The course's date: the last that the professor gave.
}

pub Gradebook is Json { is_saved = true }

pub fn Gradebook.student(self, id: Str) -> Student { @students.get(id) else Student {} }

pub fn Student.entry(self, assignment: Str) -> Entry { @entries.get(assignment) else Entry {} }

pub fn Standing.shown_total(self) -> Percent? {
  if @has_total { @total } else { none }
}

pub fn Standing.days_on(self, assignment: Str) -> Days { @places.get(assignment)?.days else 0 }

// Only marked and missing work has a score.
pub fn Standing.score_on(self, assignment: Str) -> Score? {
  if @missing.has(assignment) { 0 } else { @places.get(assignment)?.score }
}

// Adds an empty entry if there's none.
pub fn Gradebook.entry(edit self, student: Str, assignment: Str) -> edit Entry {
  @students.get_or_insert(student, Student {}).entries.get_or_insert(assignment, Entry {})
}

// Whether the student has records, but isn't in the course.
pub fn Gradebook.has_left(self, id: Str, course: Course) -> Bool {
  not course.students.has(id)
    and @students.get(id) is some(student)
    and not student.entries.is_empty()
}

// An assignment that has records but is no longer in the course. It has probably been renamed, and
// going on would give everyone 0 for it.
pub fn Gradebook.lost_assignment(self, course: Course) -> Text? {
  for _, student in @students {
    for name, _ in student.entries {
      if course.assignment(name) is none { return name }
    }
  }

  none
}

// Whether some source gives the student an extension to that time.
spec fn grants(entry: Entry, until: WallTime) -> Bool {
  any _, row in entry.extensions { row.is_granted and row.until == until }
}

// The extension that counts, from whichever source.
pub fn Entry.longest_extension(self) -> WallTime? {
  claim every until: WallTime {
    if grants(self, until) {
      result is some(longest) and longest.minutes() >= until.minutes()
    }
  }

  claim if result is some(longest) { grants(self, longest) }

  var longest: WallTime? = none
  for _, row in @extensions {
    is_longer =
      longest is none or (longest is some(until) and row.until.minutes() > until.minutes())
    if row.is_granted and is_longer { longest = row.until }
  }

  longest
}

// Whether nothing has changed but that source's row.
pub spec fn only_changes_row(now: Entry, was: Entry, source: Source) -> Bool {
  identical(now.submissions, was.submissions) and every other: Source {
    other == source or now.extensions.get(other) == was.extensions.get(other)
  }
}

pub fn Entry.set_row(edit self, source: Source, row: SavedRow) {
  claim @extensions.get(source) == row
  claim only_changes_row(self, old self, source)

  // A row that's read again changes nothing.
  claim if (old @extensions).get(source) == row {
    @longest_extension() == (old self).longest_extension()
  }

  @extensions[source] = row
}
