// The two figures that go with a student's total, once the course has a date.
import ./course { Assignment, Course, Days, Hundredths, Percent }
import ./coursework
import ./gradebook { Entry, Student }
import ./scoring { Work }
import ./times

// The percentage of the course's whole weight that counts, before the drop.
pub fn counted(course: Course, works: [Work]) -> Percent {
  // It's the nearest hundredth of a percent, and a half is rounded up.
  spec counting = works.sum(work => work.weight.units)
  spec all_weight = course.assignments.sum(assignment => assignment.weight.units)
  claim all_weight > 0 and result.units == (20_000 * counting + all_weight) / (2 * all_weight)

  part = works.sum(work => work.weight.units)
  whole = course.assignments.sum(assignment => assignment.weight.units)
  Hundredths.from_ratio(100 * part, whole, :half_up) else panic("a course has some weight")
}

// The further days that unmarked attempts could use. They aren't spent or reserved, so they may be
// more than the student has left.
pub fn days_waiting(course: Course, student: Student, plan: [Days]) -> Int {
  var sum = 0
  for at, assignment in course.assignments {
    late = most_days_late_unmarked(course, assignment, student.entry(assignment.name))
    sum += max(min(late, course.most_days_on(assignment)) - plan[at], 0)
  }

  sum
}

fn most_days_late_unmarked(course: Course, assignment: Assignment, entry: Entry) -> Int {
  deadline = coursework.deadline(entry, assignment.due)
  entry.submissions.values()
      .filter(submission => submission.mark is none)
      .map(submission => times.days_late(submission.handed_in.counts_as(course.zone), deadline))
      .max()
    else 0
}
