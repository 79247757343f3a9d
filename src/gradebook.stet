// What's saved from one run to the next.
import json { Json }
import ./course { Assignment, Course, Days, Percent }
import ./scoring { Attempt, Score, Work }
import ./times { Stamp, WallTime }

pub data Submission { handed_in: Stamp, mark: Percent? = none }

// What a row of extensions came to. One that grants nothing is kept too, as it may be read again.
pub data SavedRow { until: WallTime, is_granted: Bool }

// One student's record for one assignment. Submissions are found by their attempt's number. What
// each section gave is kept apart, by the section's name, so that a row can't take away time that
// came from elsewhere.
pub data Entry {
  submissions: Map<Int, Submission> = Map(),
  extension: WallTime? = none,   // From the student's own row.
  withdrawal: WallTime? = none,  // The time in the row that withdrew it, which may be read again.
  section_rows: Map<Text, SavedRow> = Map(),
}

pub Entry is Json { omits_defaults = true }

// How far a student has got with an assignment, at the course's date.
pub type Status =
  | marked   // Some attempt has a mark.
  | waiting  // It's handed in, but no attempt has a mark.
  | missing  // Nothing is handed in, and free days could no longer cover it.
  | open     // Nothing is handed in, but it isn't missing yet.

pub data Place { days: Days, score: Score }

// Where a student stood after a run. It has a place for each assignment with a mark, by name.
pub data Standing {
  places: Map<Text, Place> = Map(),
  days_left: Days,
  total: Percent = 0,
  has_total: Bool = true,      // If no weight counts, this is false and `total` is 0.
  missing: Set<Text> = Set(),  // The assignments' names.
}

// Entries are found by their assignment's name.
pub data Student { entries: Map<Text, Entry> = Map(), standing: Standing? = none }

// The notes of one run make up a batch.
pub data Note { batch: Int, student: Text, text: Text }

// A note is saved in `outbox` together with the standing that it reports, and stays there until it
// has a file of its own and has been listed. So a crash can't lose it, or leave a note about a
// change that wasn't saved. Corrections wait in `unreported` in the same way.
pub data Gradebook {
  students: Map<Text, Student> = Map(),
  last_batch: Int = 0,
  outbox: List<Note> = [],
  unreported: List<Text> = [],
  as_of: WallTime? = none,  // The course's date: the last that the professor gave.
}

pub Gradebook is Json { is_saved = true }

pub fn Gradebook.student(self, id: Str) -> Student { @students.get(id) else Student {} }

pub fn Student.entry(self, assignment: Str) -> Entry { @entries.get(assignment) else Entry {} }

pub fn Standing.shown_total(self) -> Percent? {
  if @has_total { @total } else { none }
}

pub fn Standing.days_on(self, assignment: Str) -> Days { @places.get(assignment)?.days else 0 }

// Only marked and missing work has a score.
pub fn Standing.score_on(self, assignment: Str) -> Score? {
  if @missing.has(assignment) { 0 } else { @places.get(assignment)?.score }
}

// Adds an empty entry if there's none.
pub fn Gradebook.entry(edit self, student: Str, assignment: Str) -> edit Entry {
  @students.get_or_insert(student, Student {}).entries.get_or_insert(assignment, Entry {})
}

// Whether the student has records, but isn't in the course.
pub fn Gradebook.has_left(self, id: Str, course: Course) -> Bool {
  not course.students.has(id)
    and @students.get(id) is some(student)
    and not student.entries.is_empty()
}

// An assignment that has records but is no longer in the course. It has probably been renamed, and
// going on would give everyone 0 for it.
pub fn Gradebook.lost_assignment(self, course: Course) -> Text? {
  for _, student in @students {
    for name, _ in student.entries {
      if course.assignment(name) is none { return name }
    }
  }

  none
}

// Whether the student's own row, or a section's, gives them an extension to that time.
spec fn grants(entry: Entry, until: WallTime) -> Bool {
  entry.extension == until
    or any _, row in entry.section_rows { row.is_granted and row.until == until }
}

// The extension that counts, of the student's own and their sections'.
pub fn Entry.longest_extension(self) -> WallTime? {
  claim every until: WallTime {
    if grants(self, until) {
      result is some(longest) and longest.minutes() >= until.minutes()
    }
  }

  claim if result is some(longest) { grants(self, longest) }

  var longest = @extension
  for _, row in @section_rows {
    is_longer =
      longest is none or (longest is some(until) and row.until.minutes() > until.minutes())
    if row.is_granted and is_longer { longest = row.until }
  }

  longest
}

// The section's last row, or the student's own if `section` is none.
pub fn Entry.last_row(self, section: Str?) -> SavedRow? {
  if section is some(name) { return @section_rows.get(name) }
  SavedRow { until: try (@extension else @withdrawal), is_granted: @extension is not none }
}

// Whether nothing has changed but the section's row, or the student's own if `section` is none.
pub spec fn only_changes_row(now: Entry, was: Entry, section: Str?) -> Bool {
  identical(now.submissions, was.submissions)
    and (section is none or (now.extension == was.extension and now.withdrawal == was.withdrawal))
    and every other: Text {
      section == other or now.section_rows.get(other) == was.section_rows.get(other)
    }
}

// Saves the section's row, or the student's own if `section` is none.
pub fn Entry.set_row(edit self, section: Str?, row: SavedRow) {
  claim @last_row(section) == row
  claim every name: Text {
    @section_rows.has(name) == (section == name or (old @section_rows).has(name))
  }

  claim only_changes_row(self, old self, section)

  // A row that's read again changes nothing.
  claim if (old self).last_row(section) == row {
    @longest_extension() == (old self).longest_extension()
  }

  if section is some(name) {
    @section_rows[name] = row
    return
  }

  @extension = if row.is_granted { row.until } else { none }
  @withdrawal = if row.is_granted { none } else { row.until }
}

// An extension never brings the deadline forward, even if the due date has since moved past it.
pub fn Entry.deadline(self, due: WallTime) -> WallTime {
  if @longest_extension() is some(until) and until.minutes() > due.minutes() { until } else { due }
}

spec fn last_minute(due: WallTime, extension: WallTime?) -> Int {
  if extension is some(until) { max(due.minutes(), until.minutes()) } else { due.minutes() }
}

// Whether `days` is the fewest whole days that would put the work on time. So each of them began
// after both the due date and any extension.
spec fn is_late_by(handed_in: WallTime, days: Int, due: WallTime, extension: WallTime?) -> Bool {
  overdue = handed_in.minutes() - last_minute(due, extension)
  overdue <= days * 1440 and (days == 0 or overdue > (days - 1) * 1440)
}

pub spec fn is_marked(entry: Entry) -> Bool {
  any _, submission in entry.submissions { submission.mark is not none }
}

// Whether nothing is handed in, and the date is past the last day that free days could cover.
pub spec fn is_missing(
  entry: Entry,
  course: Course,
  assignment: Assignment,
  date: WallTime,
) -> Bool {
  overdue = date.minutes() - last_minute(assignment.due, entry.longest_extension())
  entry.submissions.size == 0
    and (overdue > course.free_days * 1440
      or (assignment.cap is some(cap) and overdue > cap * 1440))
}

pub fn Entry.status(self, course: Course, assignment: Assignment, date: WallTime) -> Status {
  claim (result is :marked) == is_marked(self)
  claim (result is :waiting) == (@submissions.size > 0 and not is_marked(self))
  claim (result is :missing) == is_missing(self, course, assignment, date)

  if @submissions.any((_, submission) => submission.mark is not none) { return :marked }
  if not @submissions.is_empty() { return :waiting }
  days_late = times.days_late(date, @deadline(assignment.due))
  if days_late > course.most_days_on(assignment) { :missing } else { :open }
}

// Whether the work has its weight in the total. Until the course has a date, all work does.
pub spec fn is_counted(
  entry: Entry,
  course: Course,
  assignment: Assignment,
  as_of: WallTime?,
) -> Bool {
  date = as_of else return true
  is_marked(entry) or is_missing(entry, course, assignment, date)
}

spec fn follows_policy(work: Work, course: Course, assignment: Assignment) -> Bool {
  work.cap == (assignment.cap else course.free_days)
    and work.penalties == (assignment.penalties else course.penalties)
    and work.can_drop == (course.drop_lowest and assignment.can_drop)
}

// Whether the work has all of the entry's marked attempts and no others, under the course's policy.
pub spec fn is_work_of(
  work: Work,
  entry: Entry,
  earlier: Entry,
  course: Course,
  assignment: Assignment,
  as_of: WallTime?,
) -> Bool {
  follows_policy(work, course, assignment)
    and work.weight
      == (if is_counted(entry, course, assignment, as_of) { assignment.weight } else { 0 })
    and work.is_newly_extended
      == (last_minute(assignment.due, entry.longest_extension())
        > last_minute(assignment.due, earlier.longest_extension()))
    and (every number, submission in entry.submissions {
      submission.mark is none or any attempt in work.attempts { attempt.number == number }
    })
    and every attempt in work.attempts {
      entry.submissions.get(attempt.number) is some(submission)
        and submission.mark == attempt.mark
        and is_late_by(
          submission.handed_in.counts_as(course.zone),
          attempt.days_late,
          assignment.due,
          entry.longest_extension(),
        )
    }
}

// `earlier` is the entry as it was before this run's rows were read.
pub fn Entry.work(
  self,
  earlier: Entry,
  course: Course,
  assignment: Assignment,
  as_of: WallTime?,
) -> Work {
  claim is_work_of(result, self, earlier, course, assignment, as_of)

  is_left_out = as_of is some(date) and @status(course, assignment, date) is :waiting | :open
  deadline = @deadline(assignment.due)
  attempts = @submissions.filter_map((number, submission) => {
    days_late = times.days_late(submission.handed_in.counts_as(course.zone), deadline)
    Attempt { number, mark: try submission.mark, days_late }
  })

  Work {
    weight: if is_left_out { 0 } else { assignment.weight },
    cap: assignment.cap else course.free_days,
    penalties: assignment.penalties else course.penalties,
    can_drop: course.drop_lowest and assignment.can_drop,
    is_newly_extended: deadline.minutes() > earlier.deadline(assignment.due).minutes(),
    attempts: attempts.sorted_by(attempt => attempt.number),
  }
}

pub spec fn are_works_of(
  works: [Work],
  student: Student,
  earlier: Student,
  course: Course,
  as_of: WallTime?,
) -> Bool {
  works.size == course.assignments.size and every at, assignment in course.assignments {
    is_work_of(
      works[at],
      student.entries.get(assignment.name) else Entry {},
      earlier.entries.get(assignment.name) else Entry {},
      course,
      assignment,
      as_of,
    )
  }
}

// The student's work on each of the course's assignments, in order.
pub fn Student.works(self, earlier: Student, course: Course, as_of: WallTime?) -> List<Work> {
  claim are_works_of(result, self, earlier, course, as_of)

  course.assignments.map(assignment => {
    @entry(assignment.name).work(earlier.entry(assignment.name), course, assignment, as_of)
  })
}

// Whether the names are exactly those of the student's missing work. Without a date, none is
// missing.
pub spec fn are_missing(
  names: Set<Text>,
  student: Student,
  course: Course,
  as_of: WallTime?,
) -> Bool {
  every name: Text {
    names.has(name) == any assignment in course.assignments {
      assignment.name == name
        and as_of is some(date)
        and is_missing(student.entry(assignment.name), course, assignment, date)
    }
  }
}

pub fn Student.missing(self, course: Course, as_of: WallTime?) -> Set<Text> {
  claim are_missing(result, self, course, as_of)

  var names = Set<Text>()
  date = as_of else return names
  for assignment in course.assignments {
    if @entry(assignment.name).status(course, assignment, date) is :missing {
      names.add(assignment.name)
    }
  }

  names
}
