import ./course { Penalties, Percent, Weight }
import ./samples { droppable, work }
import ./scoring { Attempt }

fn plan_for(works: [Work], allowance: Days, previous: [Days]) -> List<Days> {
  reallocate(works, allowance, previous).plan
}

test "days move to the heavier assignment" {
  expect plan_for([work(1, [(90, 2)]), work(3, [(90, 2)])], 3, [2, 0]) == [1, 2]
}

test "a cap holds, even one that was lowered after the days were spent" {
  expect plan_for([Work { ..work(1, [(90, 4)]), cap: 2 }], 5, [each(0, 4)]) == [2]
}

test "a lowered allowance takes back the days that save least" {
  expect plan_for([work(1, [(90, 2)]), work(3, [(90, 1)])], 2, [2, 1]) == [1, 1]
}

test "a tie leaves the days where they were" {
  twins = [work(1, [(80, 1)]), work(1, [(80, 1)])]
  expect plan_for(twins, 1, [0, 1]) == [0, 1]
  expect plan_for(twins, 1, [1, 0]) == [1, 0]
}

test "days on a dropped score stay until they can gain something elsewhere" {
  expect plan_for([droppable(1, [(40, 2)]), droppable(1, [(90, 0)])], 2, [2, 0]) == [2, 0]
  expect plan_for([droppable(1, [(40, 2)]), droppable(1, [(90, 1)])], 2, [2, 0]) == [1, 1]
}

test "days can rescue the lowest score so that another is dropped" {
  found = reallocate([droppable(1, [(100, 4)]), droppable(1, [(60, 0)])], 5, [0, 0])
  expect found.plan == [4, 0] and found.total.dropped == 1
}

test "an extension gives days back, although keeping them would tie" {
  expect plan_for([Work { ..work(1, [(90, 1)]), is_newly_extended: true }], 5, [3]) == [1]
}

test "with no weight, no day is spent, and days only go back to fit the allowance" {
  weightless = [droppable(0, [(90, 2)]), droppable(0, [(90, 2)])]
  expect plan_for(weightless, 5, [0, 0]) == [0, 0]
  expect plan_for(weightless, 5, [1, 2]) == [1, 2]
  expect plan_for(weightless, 2, [1, 2]).sum() == 2
}

// The generated courses use few marks and weights, so that ties are common.
type Small = Int where 0 <= it <= 4
type Pick = Int where 0 <= it <= 2
type Tries = List<(Pick, Small)> where it.size <= 3

data Drawn {
  weight: Pick,
  cap: Small,
  steps: Pick,
  can_drop: Bool,
  is_newly_extended: Bool,
  tries: Tries,
  previous: Small,
}

const marks: List<Percent> = [50, 90, 100]
const weights: List<Weight> = [0, 1, 2]
const step_lists: List<Penalties> = [[10, 20, 30, 40], [10, 10, 50], [0, 100]]

fn Drawn.work(self) -> Work {
  Work {
    weight: weights[@weight],
    cap: @cap,
    penalties: step_lists[@steps],
    can_drop: @can_drop,
    is_newly_extended: @is_newly_extended,
    attempts: @tries.map(((mark, days_late)) => Attempt {
      number: 1,
      mark: marks[mark],
      days_late,
    }),
  }
}

// The rest of this file is a slow model, which shares nothing with the program.
fn model_score(given: Work, days: Int) -> Int {
  var best = 0
  for attempt in given.attempts {
    var lost = 0
    for step, penalty in given.penalties {
      if attempt.days_late - days > step { lost = penalty.units / 100 }
    }

    best = max(best, attempt.mark.units / 100 * (100 - lost))
  }

  best
}

// The total times 840, which every sum of up to four weights divides. A skip of -1 drops nothing.
fn model_total(works: [Work], plan: [Days]) -> Int {
  var best = 0
  for skip in -1..works.size {
    if skip >= 0 and not works[skip].can_drop { continue }
    var sum = 0, weight = 0
    for at, given in works {
      if at == skip { continue }
      sum += given.weight.units / 100 * model_score(given, plan[at])
      weight += given.weight.units / 100
    }

    if weight > 0 { best = max(best, sum * 840 / weight) }
  }

  best
}

fn every_plan(works: [Work], allowance: Int) -> List<List<Days>> {
  var plans: List<List<Days>> = [[]]
  for given in works {
    var longer = List<List<Days>>()
    for plan in plans {
      for days in 0..=min(given.cap, allowance - plan.sum()) {
        var next = copy plan
        next.push(days)
        longer.push(next)
      }
    }

    plans = longer
  }

  plans
}

// Whether each day covers a late day, and after a new extension, one of the work that counts.
fn model_can_hold(given: Work, days: Int) -> Bool {
  if days == 0 { return true }
  without = Work { ..given, attempts: given.attempts.filter(attempt => attempt.days_late < days) }
  if without.attempts.size == given.attempts.size { return false }
  not given.is_newly_extended
    or without.attempts.is_empty()
    or model_score(without, days) < model_score(given, days)
}

fn model_is_sound(works: [Work], plan: [Days]) -> Bool {
  List.filled_by(works.size, at => model_can_hold(works[at], plan[at])).all(it_does => it_does)
}

fn days_taken(before: [Days], after: [Days]) -> Int {
  List.filled_by(before.size, at => max(before[at] - after[at], 0)).sum()
}

test "matches a search of every plan" (a: Drawn, b: Drawn, c: Drawn, d: Drawn, allowance: Small) {
  drawn = [a, b, c, d]
  works = drawn.map(one => one.work())
  previous: List<Days> = drawn.map(one => one.previous)
  found = reallocate(works, allowance, previous)

  plans = every_plan(works, allowance)
  highest = plans.map(plan => model_total(works, plan)).max() else panic("one spends nothing")
  best = plans.filter(plan => model_total(works, plan) == highest and model_is_sound(works, plan))
  expect best.has(found.plan)
  expect found.total.credit * 840 == highest * found.total.weight * 10_000

  if best.has(previous) { expect found.plan == previous }
  kept = carried_over(works, previous)
  expect best.map(plan => (days_taken(kept, plan), plan.sum())).min()
    == (days_taken(kept, found.plan), found.plan.sum())
  expect reallocate(works, allowance, found.plan).plan == found.plan
}
