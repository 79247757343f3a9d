// What one student's work on one assignment scores, for each number of free days spent on it.
import ./course { Days, Hundredths, Penalties, Percent, Weight }

// A mark after its penalty, in millionths of a percent, which is fine enough to need no rounding.
pub type Score = Int where 0 <= it <= 100_000_000

// A marked submission. `days_late` is counted from the student's own deadline.
pub data Attempt { number: Int, mark: Percent, days_late: Size }

pub data Work {
  weight: Weight,  // This is 0 while the work is left out of the total.
  cap: Days,
  penalties: Penalties,
  can_drop: Bool,
  is_newly_extended: Bool,  // Whether an extension in this run has put the deadline back.
  attempts: List<Attempt>,
}

// The attempt's mark, less the penalty step for the late days that `days` don't cover.
pub spec fn penalized(work: Work, attempt: Attempt, days: Int) -> Int {
  claim 0 <= result <= attempt.mark.units * 10_000

  late = attempt.days_late - days
  if late <= 0 { return attempt.mark.units * 10_000 }
  step = if late <= work.penalties.size { late - 1 } else { work.penalties.size - 1 }
  attempt.mark.units * (10_000 - work.penalties[step].units)
}

pub spec fn best_score(work: Work, days: Int) -> Int {
  claim 0 <= result <= 100_000_000
  claim every attempt in work.attempts { penalized(work, attempt, days) <= result }
  claim if work.attempts.size == 0 {
    result == 0
  } else {
    any attempt in work.attempts { penalized(work, attempt, days) == result }
  }

  work.attempts.map(attempt => penalized(work, attempt, days)).max() else 0
}

// Whether each of the days covers a day by which some attempt missed the student's own deadline.
// After a new extension, no attempt that needs fewer of them may score as much.
pub spec fn covers_lateness(work: Work, days: Int) -> Bool {
  if days == 0 { return true }
  (any attempt in work.attempts { attempt.days_late >= days }) and every attempt in work.attempts {
    if work.is_newly_extended and attempt.days_late < days {
      penalized(work, attempt, days) < best_score(work, days)
    }
  }
}

// The share of the attempt's mark that's lost, once `days` free days have covered its lateness.
pub fn Work.penalty(self, attempt: Attempt, days: Days) -> Percent {
  uncovered = attempt.days_late - days
  if uncovered <= 0 { 0 } else { @penalties[min(uncovered, @penalties.size) - 1] }
}

pub fn Work.attempt_score(self, attempt: Attempt, days: Days) -> Score {
  claim result == penalized(self, attempt, days)

  attempt.mark.units * (10_000 - @penalty(attempt, days).units)
}

// The attempt that counts is the best one after penalties. Of equals, it's the least late.
pub fn Work.counted_attempt(self, days: Days) -> Attempt? {
  claim (result is none) == (@attempts.size == 0)
  claim if result is some(counted) {
    @attempts.has(counted)
      and penalized(self, counted, days) == best_score(self, days)
      and every other in @attempts {
        if other.days_late < counted.days_late {
          penalized(self, other, days) < best_score(self, days)
        }
      }
  }

  @attempts.min_by(attempt => (-@attempt_score(attempt, days), attempt.days_late))
}

pub fn Work.score(self, days: Days) -> Score {
  claim result == best_score(self, days)

  if @counted_attempt(days) is some(attempt) { @attempt_score(attempt, days) } else { 0 }
}

// The most days that any attempt could use.
pub fn Work.most_days_late(self) -> Size {
  claim every attempt in @attempts { attempt.days_late <= result }
  claim result == 0 or any attempt in @attempts { attempt.days_late == result }

  @attempts.max_by(attempt => attempt.days_late)?.days_late else 0
}

// How many of `days` stay spent. The rest have no lateness to cover, and go back to the student.
// After a new extension, only the attempt that counts can hold days. Otherwise those that the
// extension has replaced could stay behind on a later and worse attempt.
pub fn Work.days_held(self, days: Days) -> Days {
  claim result <= days and covers_lateness(self, result)
  claim if covers_lateness(self, days) { result == days }

  // Giving the rest back costs nothing.
  claim best_score(self, result) == best_score(self, days)

  late = if @is_newly_extended {
    @counted_attempt(days)?.days_late else 0
  } else {
    @most_days_late()
  }

  min(days, late)
}

pub fn rounded(score: Score) -> Percent {
  Hundredths.from_ratio(score, 1_000_000, :half_up) else panic("it's at most 100")
}

// An extra free day never lowers a score.
pub proof fn more_days_never_hurt(work: Work, fewer: Int, more: Int) {
  require fewer <= more
  claim every attempt in work.attempts {
    penalized(work, attempt, fewer) <= penalized(work, attempt, more)
  }

  claim best_score(work, fewer) <= best_score(work, more)
}
