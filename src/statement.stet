// Explains to one student where their days sit and why. It's only ever given that student's
// records.
import ./course { Assignment, Course, Days, Hundredths }
import ./coursework { Status }
import ./figures
import ./gradebook { Entry, Student }
import ./review { Review }
import ./scoring { Attempt, Score, Work }

pub fn statement(course: Course, id: Str, student: Student, review: Review) -> Text {
  "{summary(course, id, student, review)}\n{details(course, student, review)}"
}

pub fn percent(value: Hundredths) -> Text { "{value.text().without_trailing_zeros()}%" }

pub fn score_text(score: Score) -> Text { percent(scoring.rounded(score)) }

pub fn day_count(days: Int) -> Text { days.with_noun("day", "days") }

fn free_days(days: Int) -> Text { days.with_noun("free day", "free days") }

pub fn summary(course: Course, id: Str, student: Student, review: Review) -> Text {
  left = review.now.days_left
  """
    {course.name}: late days for {id}

    You have spent {course.free_days - left} of your {free_days(course.free_days)}, and have {left} left.
    {total_lines(course, student, review).join("\n")}

    """
}

fn total_lines(course: Course, student: Student, review: Review) -> List<Text> {
  total = percent(review.now.total)
  date = review.as_of
    else return ["Your total so far is {total} of the whole course. Work with no mark counts as 0."]

  standing = if review.now.has_total { "your total is {total}" } else { "you have no total yet" }
  var lines: List<Text> = [
    "As of {date}, {standing}.",
    "So far, {percent(figures.counted(course, review.works))} of the course is counted.",
  ]

  waiting = figures.days_waiting(course, student, review.allocation.plan)
  if waiting > 0 {
    lines.push(
      "You have {day_count(waiting)} waiting, for late work that has no mark yet. Such days aren't spent or reserved."
    )
  }

  lines
}

pub fn details(course: Course, student: Student, review: Review) -> Text {
  var text = "Where your days are, and why\n"
  for at, assignment in course.assignments {
    entry = student.entry(assignment.name)
    work = review.works[at]
    days = review.allocation.plan[at]
    is_dropped = review.allocation.total.dropped == at
    status = review.as_of.map(date => coursework.status(entry, course, assignment, date))
    text.add("  {assignment.name}: {headline(assignment, entry, status, work, days)}\n")

    var lines = attempt_lines(assignment, entry, work, days)
    if is_dropped {
      lines.push(
        if work.attempts.is_empty() {
          "For now, this is your dropped score."
        } else {
          "This is your dropped score. Of those that can be dropped, it pulls your total down most."
        }
      )
    }

    counts = not is_dropped and work.weight > 0
    if assignment.weight == 0 {
      lines.push("It has no weight in your total.")
    } else if status is some(:waiting | :open) {
      lines.push("For now, it's left out of your total.")
    }

    if days > 0 { lines.push(why_these_days(work, days, counts)) }
    if counts and why_no_more(work, days, course.free_days, review.now.days_left) is some(reason) {
      lines.push(reason)
    }

    for line in lines { text.add("    {line}\n") }
  }

  text
}

// There's no status until the course has a date.
fn headline(assignment: Assignment, entry: Entry, status: Status?, work: Work, days: Days) -> Text {
  if status is some(:waiting) { return "waiting for a mark" }
  if status is some(:missing) { return "missing, so it scores 0%" }
  if status is some(:open) {
    return "open, due {coursework.deadline(entry, assignment.due)}"
  }

  if entry.submissions.is_empty() { return "nothing handed in" }
  if work.attempts.is_empty() { return "no mark yet" }
  "{score_text(work.score(days))}, with {if days == 0 { "no free days" } else { free_days(days) }}"
}

fn attempt_lines(assignment: Assignment, entry: Entry, work: Work, days: Days) -> List<Text> {
  var lines = List<Text>()
  deadline = coursework.deadline(entry, assignment.due)
  if deadline != assignment.due {
    lines.push("Your extension to {deadline} uses no free days.")
  }

  for attempt in work.attempts {
    is_chosen = work.attempts.size > 1 and work.counted_attempt(days) == attempt
    lines.push(
      "{attempt_line(work, attempt, days)}{if is_chosen { " This one counts." } else { "" }}"
    )
  }

  for number in entry.submissions.keys().sorted() {
    if entry.submissions[number].mark is none {
      lines.push("Attempt {number} can't use free days until it's marked.")
    }
  }

  lines
}

fn attempt_line(work: Work, attempt: Attempt, days: Days) -> Text {
  marked = "Attempt {attempt.number} was marked {percent(attempt.mark)}"
  if attempt.days_late == 0 { return "{marked}, and was on time." }

  late = "{marked}, and was {day_count(attempt.days_late)} late"
  if attempt.days_late <= days { return "{late}, all covered." }

  covered = if days == 0 { "" } else { ", {days} covered" }
  "{late}{covered}, so it loses {percent(work.penalty(attempt, days))} of that."
}

fn why_these_days(work: Work, days: Days, counts: Bool) -> Text {
  if counts and work.score(0) < work.score(days) {
    "Without free days it would score {score_text(work.score(0))}."
  } else {
    "Free days save nothing here now. They stay until they can save something elsewhere."
  }
}

// This is none if no number of days could raise the score.
fn why_no_more(work: Work, days: Days, allowance: Days, days_left: Days) -> Text? {
  score = work.score(days)
  if work.attempts.all(attempt => attempt.mark.units * 10_000 <= score) { return none }

  for more in days + 1..=min(work.cap, allowance) {
    if work.score(more) > score {
      return "Reaching {score_text(work.score(more))} would take {day_count(more - days)} more. "
        + "You have {days_left} left, and moving others wouldn't raise your total."
    }
  }

  if work.cap == 0 { return "Free days can't be spent on it." }
  if work.cap < allowance {
    return "It can take at most {free_days(work.cap)}, and raising it would take more."
  }

  "Raising it would take more free days than the course gives."
}
