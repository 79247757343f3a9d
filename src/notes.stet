// Words the note for a student whose standing changed. It's only ever given that student's records.
import ./allocation
import ./course { Course, Days, Percent }
import ./coursework
import ./gradebook { Entry, Student }
import ./review { Review }
import ./statement { day_count, percent, score_text }
import ./totals

// What the lines under "What changed" are worked out from.
type Changes {
  course: read Course,
  student: read Student,
  earlier: read Student,
  found: read Review,
  kept: List<Days>,  // The previous plan, without the days that had to go back.
  can_keep: Bool,    // Whether `kept` fits the allowance.
}

// `earlier` is the student as they were before this run's rows were read.
pub fn text(course: Course, id: Str, student: Student, earlier: Student, found: Review) -> Text {
  kept = allocation.carried_over(found.works, found.previous)
  can_keep = kept.sum() <= course.free_days
  changed = Changes { course, student, earlier, found, kept, can_keep }.section()
  summary = statement.summary(course, id, student, found)
  "{summary}\n{changed}\n{statement.details(course, student, found)}"
}

fn Changes.section(self) -> Text {
  var section = "What changed\n"
  for at, assignment in @course.assignments {
    name = assignment.name
    if @missing_change(name) is some(change) { section.add("  {name} {change}.\n") }
    if @score_change(name) is some(change) { section.add("  {name} {change}.\n") }
    for change in @moves(at) { section.add("  {name} {change}.\n") }
  }

  for name in @removed_while_missing() {
    section.add("  {name} is no longer missing, as it's no longer in the course.\n")
  }

  if @allowance_change() is some(line) { section.add("  {line}\n") }
  if total_change(@found.before.shown_total(), @found.now.shown_total()) is some(line) {
    section.add("  {line}\n")
  }

  if @total_if_unmoved() is some(line) { section.add("  {line}\n") }
  section
}

fn Changes.missing_change(self, assignment: Str) -> Text? {
  match (@found.before.missing.has(assignment), @found.now.missing.has(assignment)) {
    (false, true) => "is now missing"
    (true, false) => "is no longer missing"
    else => none
  }
}

fn Changes.score_change(self, assignment: Str) -> Text? {
  score = try @found.now.places.get(assignment)?.score
  was = @found.before.places.get(assignment)?.score else return "has been marked"
  if was == score { return none }

  (from, to) = (score_text(was), score_text(score))
  if from == to { "changed a little, and still rounds to {to}" } else { "went from {from} to {to}" }
}

// Says how the days on one assignment went from their previous number, by way of `kept`, to the
// new. Only marked work has any to tell of.
fn Changes.moves(self, at: Int) -> List<Text> {
  (work, previous, days) = (@found.works[at], @found.previous[at], @found.allocation.plan[at])
  if work.attempts.is_empty() { return [] }
  if days > previous { return ["took {day_count(days - previous)}"] }

  var lines = List<Text>()
  (usable, kept) = (min(previous, min(work.cap, work.most_days_late())), @kept[at])
  if usable < previous {
    lines.push("gave back {day_count(previous - usable)}, as {@why_only(usable, at)}")
  }

  // After a new extension, an attempt that doesn't count holds no days.
  if kept < usable {
    lines.push("gave back {day_count(usable - kept)}, which would now save nothing there")
  }

  if days < kept {
    reason = if @can_keep {
      "to save more elsewhere"
    } else {
      "to make the most of a smaller allowance"
    }

    lines.push("gave up {day_count(kept - days)}, {reason}")
  }

  lines
}

// Why the assignment can only use this many of the days that it had.
fn Changes.why_only(self, usable: Int, at: Int) -> Text {
  if usable == @found.works[at].cap { return "it can now take at most {usable}" }
  if @days_late_with_old_extensions(at) > usable { return "your extension leaves less to cover" }
  "it's less late than was recorded"
}

// One run can both lengthen an extension and correct a submission's time. To tell which of those
// made the work less late, this takes the submissions as they are and the extensions as they were.
fn Changes.days_late_with_old_extensions(self, at: Int) -> Int {
  assignment = @course.assignments[at]
  was = @earlier.entry(assignment.name)
  unextended = Entry { ..@student.entry(assignment.name), extensions: was.extensions }
  coursework.work(unextended, was, @course, assignment, @found.as_of).most_days_late()
}

// An assignment with no records can be renamed or removed.
fn Changes.removed_while_missing(self) -> List<Text> {
  @found.before.missing.keys().filter(name => @course.assignment(name) is none).sorted()
}

fn Changes.allowance_change(self) -> Text? {
  before = @found.before.days_left + @found.previous.sum()
  if before == @course.free_days { return none }
  "Your allowance went from {day_count(before)} to {@course.free_days}."
}

fn total_change(before: Percent?, now: Percent?) -> Text? {
  match (before, now) {
    (some(from), some(to)) if from != to => "Your total went from {percent(from)} to {percent(to)}."
    (none, some(to)) => "You now have a total, of {percent(to)}."
    (some(from), none) => "Your total was {percent(from)}, and now you have none."
    else => none
  }
}

// It's none unless days moved for a gain.
fn Changes.total_if_unmoved(self) -> Text? {
  if not @can_keep or @kept == @found.allocation.plan { return none }
  (works, previous) = (@found.works[..], @found.previous[..])
  unmoved = totals.total(works, @kept).percent() else panic("a gain needs some weight")
  shown = if unmoved == @found.now.total { "a little less" } else { percent(unmoved) }

  // Days over a lowered cap have gone from `kept`, although they may have been saving something.
  is_capped = List.filled_by(works.size, at => previous[at] > works[at].cap).has(true)
  which = if is_capped { "other days" } else { "days" }
  "With your {which} left as they were, your total would be {shown}."
}
