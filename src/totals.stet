// A student's total for the course: the weighted average of their scores, less the dropped one.
import ./course { Days, Hundredths, Percent }
import ./scoring { Work }

// The average is `credit / weight`, which is kept as a fraction so that ties are exact. If no
// work has any weight, there's no average, and every plan ties.
pub data Total { credit: Int, weight: Int, dropped: Int? } where weight >= 0

pub spec fn earned_at(works: [Work], plan: [Days], dropped: Int?, at: Int) -> Int {
  if dropped == at or not (0 <= at < works.size and at < plan.size) { return 0 }
  works[at].weight.units * scoring.best_score(works[at], plan[at])
}

pub spec fn earned(works: [Work], plan: [Days], dropped: Int?) -> Int {
  range_list(0, works.size).sum(at => earned_at(works, plan, dropped, at))
}

pub spec fn weight_left(works: [Work], dropped: Int?) -> Int {
  whole = works.sum(work => work.weight.units)
  if dropped is some(at) and 0 <= at < works.size { whole - works[at].weight.units } else { whole }
}

pub spec fn may_drop(works: [Work], dropped: Int?) -> Bool {
  at = dropped else return true
  0 <= at < works.size
    and works[at].can_drop
    and works[at].weight > 0
    and weight_left(works, dropped) > 0
}

// Whether the plan really gives this total, with a drop that the course allows.
pub spec fn gives(works: [Work], plan: [Days], total: Total) -> Bool {
  may_drop(works, total.dropped)
    and total.credit == earned(works, plan, total.dropped)
    and total.weight == weight_left(works, total.dropped)
}

pub spec fn gives_at_most(works: [Work], plan: [Days], dropped: Int?, limit: Total) -> Bool {
  earned(works, plan, dropped) * limit.weight <= limit.credit * weight_left(works, dropped)
}

// Whether the plan gives no more than `limit`, whatever is dropped.
pub spec fn never_beats(works: [Work], plan: [Days], limit: Total) -> Bool {
  every dropped: Int? {
    if may_drop(works, dropped) { gives_at_most(works, plan, dropped, limit) }
  }
}

pub fn Total.is_above(self, other: Total) -> Bool {
  claim result == (@credit * other.weight > other.credit * @weight)

  i128(@credit) * other.weight > i128(other.credit) * @weight
}

pub fn Total.percent(self) -> Percent? {
  claim (result is none) == (@weight == 0)

  // It's the nearest hundredth of a percent, and a half is rounded up.
  claim if result is some(average) and @credit >= 0 {
    average.units == (@credit + @weight * 5_000) / (@weight * 10_000)
  }

  if @weight == 0 { return none }
  Hundredths.from_ratio(@credit, @weight * 1_000_000, :half_up) else panic("it's at most 100")
}

// What the assignment at `at` adds to a total's credit.
pub fn credit(works: [Work], at: Int, days: Days, dropped: Int?) -> Int {
  if dropped == at { 0 } else { works[at].weight.units * works[at].score(days) }
}

// The choices of what to drop. The last is to drop nothing, since a drop can lower the total when
// the worst score is one that can't be dropped. The only assignment with any weight is never
// dropped.
pub fn drop_choices(works: [Work]) -> List<Int?> {
  claim every dropped in result { may_drop(works, dropped) }
  claim every dropped: Int? {
    if may_drop(works, dropped) { result.has(dropped) }
  }

  // With no weight, there's nothing to choose between.
  claim if result.size > 1 {
    every dropped in result { weight_left(works, dropped) > 0 }
  }

  whole_weight = works.sum(work => work.weight.units)
  var choices = List<Int?>()
  for at, work in works {
    invariant every earlier in 0..at {
      if may_drop(works, earlier) { choices.has(earlier) }
    }

    if work.can_drop and 0 < work.weight.units < whole_weight { choices.push(at) }
  }

  choices.push(none)
  choices
}

pub fn total_dropping(works: [Work], plan: [Days], dropped: Int?) -> Total {
  claim result.dropped == dropped and result.credit == earned(works, plan, dropped)
  claim result.weight == weight_left(works, dropped)

  var sum = 0, weight = 0
  for at, work in works {
    invariant sum == range_list(0, at).sum(earlier => earned_at(works, plan, dropped, earlier))

    sum += credit(works, at, plan[at], dropped)
    if dropped != at { weight += work.weight.units }
  }

  Total { credit: sum, weight, dropped }
}

// The total when `plan` gives the days for each assignment. It drops whichever score pulls the
// average down most, which is the lowest if the weights are equal.
pub fn total(works: [Work], plan: [Days]) -> Total {
  claim gives(works, plan, result) and never_beats(works, plan, result)

  choices = drop_choices(works)
  var best = total_dropping(works, plan, choices[0])
  for at in 1..choices.size {
    invariant every tried in 0..at { gives_at_most(works, plan, choices[tried], best) }

    candidate = total_dropping(works, plan, choices[at])
    if candidate.is_above(best) { best = candidate }
  }

  best
}

pub proof fn a_higher_limit_holds(works: [Work], low: Total, high: Total) {
  require low.weight > 0
  claim every plan: List<Days> {
    every dropped: Int? {
      if low.credit * high.weight <= high.credit * low.weight
          and gives_at_most(works, plan, dropped, low) {
        gives_at_most(works, plan, dropped, high)
      }
    }
  }
}
