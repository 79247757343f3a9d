// What one student's work on one assignment scores, for each number of free days spent on it.
import ./course { Days, Hundredths, Penalties, Percent, Weight }

// A mark after its penalty, in millionths of a percent, which is fine enough to need no rounding.
pub type Score = Int where 0 <= it <= 100_000_000

// A marked submission. `days_late` is counted from the student's own deadline.
pub data Attempt { number: Int, mark: Percent, days_late: Size }

pub data Work {
  weight: Weight,
  cap: Days,
  penalties: Penalties,
  can_drop: Bool,
  is_extended: Bool,
  attempts: List<Attempt>,
}

// The share of the attempt's mark that's lost, once `days` free days have covered its lateness.
pub fn Work.penalty(self, attempt: Attempt, days: Days) -> Percent {
  uncovered = attempt.days_late - days
  if uncovered <= 0 { 0 } else { @penalties[min(uncovered, @penalties.size) - 1] }
}

pub fn Work.attempt_score(self, attempt: Attempt, days: Days) -> Score {
  attempt.mark.units * (10_000 - @penalty(attempt, days).units)
}

// The attempt that counts is the best one after penalties. Of equals, it's the least late.
pub fn Work.counted_attempt(self, days: Days) -> Attempt? {
  @attempts.min_by(attempt => (-@attempt_score(attempt, days), attempt.days_late))
}

pub fn Work.score(self, days: Days) -> Score {
  if @counted_attempt(days) is some(attempt) { @attempt_score(attempt, days) } else { 0 }
}

// The most days that any attempt could use.
pub fn Work.most_days_late(self) -> Size {
  @attempts.max_by(attempt => attempt.days_late)?.days_late else 0
}

// How many of `days` stay spent. The rest have no lateness to cover, and go back to the student.
// After an extension, only the attempt that counts can hold days. Otherwise those that the
// extension has replaced could stay behind on a later and worse attempt.
pub fn Work.days_held(self, days: Days) -> Days {
  late = if @is_extended { @counted_attempt(days)?.days_late else 0 } else { @most_days_late() }
  min(days, late)
}

pub fn rounded(score: Score) -> Percent {
  Hundredths.from_ratio(score, 1_000_000, :half_up) else panic("it's at most 100")
}
