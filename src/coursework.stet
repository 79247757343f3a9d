// What a student's records come to under the course's rules: each assignment's deadline, its status
// and the `Work` that's scored.
import ./course { Assignment, Course }
import ./gradebook { Entry, Student }
import ./scoring { Attempt, Work }
import ./times { WallTime }

// How far a student has got with an assignment, at the course's date.
pub type Status =
  | marked   // Some attempt has a mark.
  | waiting  // It's handed in, but no attempt has a mark.
  | missing  // Nothing is handed in, and free days could no longer cover it.
  | open     // Nothing is handed in, but it isn't missing yet.

// An extension never brings the deadline forward, even if the due date has since moved past it.
pub fn deadline(entry: Entry, due: WallTime) -> WallTime {
  if entry.longest_extension() is some(until) and until.minutes() > due.minutes() {
    until
  } else {
    due
  }
}

spec fn last_minute(due: WallTime, extension: WallTime?) -> Int {
  if extension is some(until) { max(due.minutes(), until.minutes()) } else { due.minutes() }
}

// Whether `days` is the fewest whole days that would put the work on time. So each of them began
// after both the due date and any extension.
spec fn is_late_by(handed_in: WallTime, days: Int, due: WallTime, extension: WallTime?) -> Bool {
  overdue = handed_in.minutes() - last_minute(due, extension)
  overdue <= days * 1440 and (days == 0 or overdue > (days - 1) * 1440)
}

pub spec fn is_marked(entry: Entry) -> Bool {
  any _, submission in entry.submissions { submission.mark is not none }
}

// Whether nothing is handed in, and the date is past the last day that free days could cover.
pub spec fn is_missing(
  entry: Entry,
  course: Course,
  assignment: Assignment,
  date: WallTime,
) -> Bool {
  overdue = date.minutes() - last_minute(assignment.due, entry.longest_extension())
  entry.submissions.size == 0
    and (overdue > course.free_days * 1440
      or (assignment.cap is some(cap) and overdue > cap * 1440))
}

pub fn status(entry: Entry, course: Course, assignment: Assignment, date: WallTime) -> Status {
  claim (result is :marked) == is_marked(entry)
  claim (result is :waiting) == (entry.submissions.size > 0 and not is_marked(entry))
  claim (result is :missing) == is_missing(entry, course, assignment, date)

  if entry.submissions.any((_, submission) => submission.mark is not none) { return :marked }
  if not entry.submissions.is_empty() { return :waiting }
  days_late = times.days_late(date, deadline(entry, assignment.due))
  if days_late > course.most_days_on(assignment) { :missing } else { :open }
}

// Whether the work has its weight in the total. Until the course has a date, all work does.
pub spec fn is_counted(
  entry: Entry,
  course: Course,
  assignment: Assignment,
  as_of: WallTime?,
) -> Bool {
  date = as_of else return true
  is_marked(entry) or is_missing(entry, course, assignment, date)
}

spec fn follows_policy(work: Work, course: Course, assignment: Assignment) -> Bool {
  work.cap == (assignment.cap else course.free_days)
    and work.penalties == (assignment.penalties else course.penalties)
    and work.can_drop == (course.drop_lowest and assignment.can_drop)
}

// Whether the work has all of the entry's marked attempts and no others, under the course's policy.
pub spec fn is_work_of(
  work: Work,
  entry: Entry,
  earlier: Entry,
  course: Course,
  assignment: Assignment,
  as_of: WallTime?,
) -> Bool {
  follows_policy(work, course, assignment)
    and work.weight
      == (if is_counted(entry, course, assignment, as_of) { assignment.weight } else { 0 })
    and work.is_newly_extended
      == (last_minute(assignment.due, entry.longest_extension())
        > last_minute(assignment.due, earlier.longest_extension()))
    and (every number, submission in entry.submissions {
      submission.mark is none or any attempt in work.attempts { attempt.number == number }
    })
    and every attempt in work.attempts {
      entry.submissions.get(attempt.number) is some(submission)
        and submission.mark == attempt.mark
        and is_late_by(
          submission.handed_in.counts_as(course.zone),
          attempt.days_late,
          assignment.due,
          entry.longest_extension(),
        )
    }
}

// `earlier` is the entry as it was before this run's rows were read.
pub fn work(
  entry: Entry,
  earlier: Entry,
  course: Course,
  assignment: Assignment,
  as_of: WallTime?,
) -> Work {
  claim is_work_of(result, entry, earlier, course, assignment, as_of)

  is_left_out = as_of is some(date) and status(entry, course, assignment, date) is :waiting | :open
  own_deadline = deadline(entry, assignment.due)
  attempts = entry.submissions.filter_map((number, submission) => {
    days_late = times.days_late(submission.handed_in.counts_as(course.zone), own_deadline)
    Attempt { number, mark: try submission.mark, days_late }
  })

  Work {
    weight: if is_left_out { 0 } else { assignment.weight },
    cap: assignment.cap else course.free_days,
    penalties: assignment.penalties else course.penalties,
    can_drop: course.drop_lowest and assignment.can_drop,
    is_newly_extended: own_deadline.minutes() > deadline(earlier, assignment.due).minutes(),
    attempts: attempts.sorted_by(attempt => attempt.number),
  }
}

pub spec fn are_works_of(
  works: [Work],
  student: Student,
  earlier: Student,
  course: Course,
  as_of: WallTime?,
) -> Bool {
  works.size == course.assignments.size and every at, assignment in course.assignments {
    is_work_of(
      works[at],
      student.entries.get(assignment.name) else Entry {},
      earlier.entries.get(assignment.name) else Entry {},
      course,
      assignment,
      as_of,
    )
  }
}

// The student's work on each of the course's assignments, in order.
pub fn works(student: Student, earlier: Student, course: Course, as_of: WallTime?) -> List<Work> {
  claim are_works_of(result, student, earlier, course, as_of)

  course.assignments.map(assignment => {
    work(student.entry(assignment.name), earlier.entry(assignment.name), course, assignment, as_of)
  })
}

// Whether the names are exactly those of the student's missing work. Without a date, none is
// missing.
pub spec fn are_missing(
  names: Set<Text>,
  student: Student,
  course: Course,
  as_of: WallTime?,
) -> Bool {
  every name: Text {
    names.has(name) == any assignment in course.assignments {
      assignment.name == name
        and as_of is some(date)
        and is_missing(student.entry(assignment.name), course, assignment, date)
    }
  }
}

pub fn missing(student: Student, course: Course, as_of: WallTime?) -> Set<Text> {
  claim are_missing(result, student, course, as_of)

  var names = Set<Text>()
  date = as_of else return names
  for assignment in course.assignments {
    if status(student.entry(assignment.name), course, assignment, date) is :missing {
      names.add(assignment.name)
    }
  }

  names
}
