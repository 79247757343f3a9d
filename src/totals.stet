// A student's total for the course: the weighted average of their scores, less the dropped one.
import ./course { Days, Hundredths }
import ./scoring { Work }

// The average is `credit / weight`, which is kept as a fraction so that ties are exact.
pub data Total { credit: Int, weight: Int, dropped: Int? } where weight > 0

pub fn Total.is_above(self, other: Total) -> Bool {
  i128(@credit) * other.weight > i128(other.credit) * @weight
}

pub fn Total.percent(self) -> Hundredths {
  Hundredths.from_ratio(@credit, @weight * 1_000_000, :half_up) else panic("it's at most 100")
}

// What the assignment at `at` adds to a total's credit.
pub fn credit(works: [Work], at: Int, days: Days, dropped: Int?) -> Int {
  if dropped == at { 0 } else { works[at].weight.units * works[at].score(days) }
}

// The choices of what to drop. The last is to drop nothing, since a drop can lower the total when
// the worst score is one that can't be dropped. The only assignment with any weight is never
// dropped.
pub fn drop_choices(works: [Work]) -> List<Int?> {
  whole_weight = works.sum(work => work.weight.units)
  var choices = List<Int?>()
  for at, work in works {
    if work.can_drop and 0 < work.weight.units < whole_weight { choices.push(at) }
  }

  choices.push(none)
  choices
}

pub fn total_dropping(works: [Work], plan: [Days], dropped: Int?) -> Total {
  var sum = 0, weight = 0
  for at, work in works {
    sum += credit(works, at, plan[at], dropped)
    if dropped != at { weight += work.weight.units }
  }

  Total { credit: sum, weight, dropped }
}

// The total when `plan` gives the days for each assignment. It drops whichever score pulls the
// average down most, which is the lowest if the weights are equal.
pub fn total(works: [Work], plan: [Days]) -> Total {
  choices = drop_choices(works)
  var best = total_dropping(works, plan, choices[0])
  for at in 1..choices.size {
    candidate = total_dropping(works, plan, choices[at])
    if candidate.is_above(best) { best = candidate }
  }

  best
}
