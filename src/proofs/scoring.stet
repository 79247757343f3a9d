part of scoring

proof fn steps_rise(steps: Penalties, low: Int, high: Int) {
  require 0 <= low <= high < steps.size
  decreases high - low
  claim steps[low].units <= steps[high].units

  if low < high { steps_rise(steps, low, high - 1) }
}

proof fn attempt_gains(work: Work, attempt: Attempt, fewer: Int, more: Int) {
  require fewer <= more
  claim penalized(work, attempt, fewer) <= penalized(work, attempt, more)

  if attempt.days_late > more {
    size = work.penalties.size
    steps_rise(
      work.penalties,
      min(attempt.days_late - more, size) - 1,
      min(attempt.days_late - fewer, size) - 1,
    )
  }
}
