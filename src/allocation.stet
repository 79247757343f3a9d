// Decides where one student's free days go. A plan gives the days for each assignment, in order.
import ./course { Days }
import ./knapsack { Menu, Merit }
import ./scoring { Work }
import ./totals { Total }

pub data Allocation { plan: List<Days>, total: Total }

// Returns the plan with the highest total. Of equal plans, it takes the fewest days from where they
// were, and then spends the fewest.
pub fn reallocate(works: [Work], allowance: Days, previous: [Days]) -> Allocation {
  require previous.size == works.size

  kept = carried_over(works, previous)
  best = best_allocation(works, allowance, kept)
  if kept.sum() <= allowance {
    kept_total = totals.total(works, kept)
    if not best.total.is_above(kept_total) { return Allocation { plan: kept, total: kept_total } }
  }

  best
}

// The plan without any days that are over a cap, or that have no lateness to cover.
pub fn carried_over(works: [Work], plan: [Days]) -> List<Days> {
  require plan.size == works.size

  List.filled_by(works.size, at => works[at].days_held(min(plan[at], works[at].cap)))
}

// Which score to drop depends on where the days go, and the other way round, so this tries each.
fn best_allocation(works: [Work], allowance: Days, kept: [Days]) -> Allocation {
  choices = totals.drop_choices(works)
  var best = best_dropping(works, allowance, kept, choices[0])
  for at in 1..choices.size {
    candidate = best_dropping(works, allowance, kept, choices[at])
    is_calmer = upheaval(candidate.plan, kept) < upheaval(best.plan, kept)
    if candidate.total.is_above(best.total)
        or (is_calmer and not best.total.is_above(candidate.total)) {
      best = candidate
    }
  }

  best
}

// The days that a plan takes from where they were, and the days that it spends.
fn upheaval(plan: [Days], kept: [Days]) -> (Int, Int) {
  var removed = 0
  for at, days in plan { removed += max(kept[at] - days, 0) }
  (removed, plan.sum())
}

fn best_dropping(works: [Work], allowance: Days, kept: [Days], dropped: Int?) -> Allocation {
  menus = List.filled_by(works.size, at => menu(works, at, allowance, kept[at], dropped))
  chosen = knapsack.best_plan(menus, allowance)
  plan: List<Days> = List.filled_by(works.size, at => works[at].days_held(chosen[at]))
  Allocation { plan, total: totals.total_dropping(works, plan, dropped) }
}

fn menu(works: [Work], at: Int, allowance: Days, days_before: Days, dropped: Int?) -> Menu {
  work = works[at]
  most = min(min(work.cap, allowance), work.most_days_late())
  List.filled_by(most + 1, days => {
    Merit {
      credit: totals.credit(works, at, days, dropped),
      days_removed: max(days_before - work.days_held(days), 0),
      days_spent: days,
    }
  })
}
