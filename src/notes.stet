// Words the note for a student whose standing changed. It's only ever given that student's records.
import ./allocation
import ./course { Course, Percent }
import ./coursework
import ./gradebook { Entry, Student }
import ./review { Review }
import ./statement { day_count, percent, score_text }
import ./totals

// `earlier` is the student as they were before this run's rows were read.
pub fn text(course: Course, id: Str, student: Student, earlier: Student, found: Review) -> Text {
  summary = statement.summary(course, id, student, found)
  changed = changes(course, student, earlier, found)
  "{summary}\n{changed}\n{statement.details(course, student, found)}"
}

fn changes(course: Course, student: Student, earlier: Student, found: Review) -> Text {
  var text = "What changed\n"
  (before, now) = (found.before, found.now)
  kept = allocation.carried_over(found.works, found.previous)
  can_keep = kept.sum() <= course.free_days

  for at, assignment in course.assignments {
    is_missing = now.missing.has(assignment.name)
    if is_missing != before.missing.has(assignment.name) {
      text.add("  {assignment.name} is {if is_missing { "now" } else { "no longer" }} missing.\n")
    }

    score = now.places.get(assignment.name)?.score else continue
    if before.places.get(assignment.name)?.score is some(was) {
      (from, to) = (score_text(was), score_text(score))
      if from != to {
        text.add("  {assignment.name} went from {from} to {to}.\n")
      } else if was != score {
        text.add("  {assignment.name} changed a little, and still rounds to {to}.\n")
      }
    } else {
      text.add("  {assignment.name} has been marked.\n")
    }

    for line in moves(course, student, earlier, found, at, kept[at], can_keep) {
      text.add("  {assignment.name} {line}.\n")
    }
  }

  // An assignment with no records can be renamed or removed.
  for name in before.missing.keys().sorted() {
    if course.assignment(name) is none {
      text.add("  {name} is no longer missing, as it's no longer in the course.\n")
    }
  }

  allowance_before = before.days_left + found.previous.sum()
  if allowance_before != course.free_days {
    text.add("  Your allowance went from {day_count(allowance_before)} to {course.free_days}.\n")
  }

  if total_change(before.shown_total(), now.shown_total()) is some(line) { text.add("  {line}\n") }

  if can_keep and kept != found.allocation.plan {
    unmoved = totals.total(found.works, kept).percent() else panic("a gain needs some weight")
    shown = if unmoved == now.total { "a little less" } else { percent(unmoved) }

    // Days over a lowered cap have gone from `kept`, although they may have been saving something.
    is_capped = List.filled_by(kept.size, at => found.previous[at] > found.works[at].cap).has(true)
    which = if is_capped { "other days" } else { "days" }
    text.add("  With your {which} left as they were, your total would be {shown}.\n")
  }

  text
}

fn total_change(before: Percent?, now: Percent?) -> Text? {
  match (before, now) {
    (some(from), some(to)) if from != to => "Your total went from {percent(from)} to {percent(to)}."
    (none, some(to)) => "You now have a total, of {percent(to)}."
    (some(from), none) => "Your total was {percent(from)}, and now you have none."
    else => none
  }
}

// Says how the days on one assignment went from their previous number, by way of `kept`, to the
// new.
fn moves(
  course: Course,
  student: Student,
  earlier: Student,
  found: Review,
  at: Int,
  kept: Int,
  can_keep: Bool,
) -> List<Text> {
  (work, previous, days) = (found.works[at], found.previous[at], found.allocation.plan[at])
  if days > previous { return ["took {day_count(days - previous)}"] }

  var lines = List<Text>()
  usable = min(previous, min(work.cap, work.most_days_late()))
  if usable < previous {
    assignment = course.assignments[at]
    was = earlier.entry(assignment.name)
    as_before = Entry { ..was, submissions: student.entry(assignment.name).submissions }
    reason = if usable == work.cap {
      "it can now take at most {work.cap}"
    } else if coursework.work(as_before, was, course, assignment, found.as_of).most_days_late()
        > usable {
      "your extension leaves less to cover"
    } else {
      "it's less late than was recorded"
    }

    lines.push("gave back {day_count(previous - usable)}, as {reason}")
  }

  // After a new extension, an attempt that doesn't count holds no days.
  if kept < usable {
    lines.push("gave back {day_count(usable - kept)}, which would now save nothing there")
  }

  if days < kept {
    reason = if can_keep {
      "to save more elsewhere"
    } else {
      "to make the most of a smaller allowance"
    }

    lines.push("gave up {day_count(kept - days)}, {reason}")
  }

  lines
}
