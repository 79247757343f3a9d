// Decides where one student's free days go. A plan gives the days for each assignment, in order.
import ./course { Days }
import ./knapsack { Menu, Merit }
import ./scoring { Work, best_score, covers_lateness }
import ./totals { Total, earned, gives, gives_at_most, may_drop, never_beats, weight_left }

part proofs/allocation

pub data Allocation { plan: List<Days>, total: Total }

pub spec fn within_limits(works: [Work], allowance: Int, plan: [Days]) -> Bool {
  plan.size == works.size
    and plan.sum() <= allowance
    and every at in 0..works.size { plan[at] <= works[at].cap }
}

pub spec fn only_covers_lateness(works: [Work], plan: [Days]) -> Bool {
  plan.size == works.size and every at in 0..works.size { covers_lateness(works[at], plan[at]) }
}

// Whether the plan gives at least `total`, with some drop that the course allows.
pub spec fn reaches(works: [Work], plan: [Days], total: Total) -> Bool {
  any dropped: Int? {
    may_drop(works, dropped)
      and earned(works, plan, dropped) * total.weight >= total.credit * weight_left(works, dropped)
  }
}

// Returns the plan with the highest total. Of equal plans, it takes the fewest days from where they
// were, and then spends the fewest.
pub fn reallocate(works: [Work], allowance: Days, previous: [Days]) -> Allocation {
  require previous.size == works.size

  // Nobody spends more than their allowance or a cap.
  claim within_limits(works, allowance, result.plan)

  // The total is the plan's own, and no other plan beats it, least of all the previous one.
  claim gives(works, result.plan, result.total)
  claim every other: List<Days> {
    if within_limits(works, allowance, other) { never_beats(works, other, result.total) }
  }

  claim if within_limits(works, allowance, previous) { never_beats(works, previous, result.total) }

  // A tie leaves the days where they were.
  claim if within_limits(works, allowance, previous)
      and only_covers_lateness(works, previous)
      and reaches(works, previous, result.total) {
    result.plan == previous
  }

  // So it does for the rest of the days, when some have to go back.
  spec rest = carried_over(works, previous)
  claim if rest.sum() <= allowance and reaches(works, rest, result.total) { result.plan == rest }

  // No day is spent on time that an extension covers.
  claim only_covers_lateness(works, result.plan)

  kept = carried_over(works, previous)
  best = best_allocation(works, allowance, kept)
  prove if within_limits(works, allowance, previous) and only_covers_lateness(works, previous) {
    kept == previous
  }

  if kept.sum() <= allowance {
    kept_total = totals.total(works, kept)
    if not best.total.is_above(kept_total) { return Allocation { plan: kept, total: kept_total } }
  }

  best
}

// The plan without any days that are over a cap, or that have no lateness to cover.
pub fn carried_over(works: [Work], plan: [Days]) -> List<Days> {
  require plan.size == works.size
  claim only_covers_lateness(works, result)
  claim every at in 0..works.size {
    result[at] <= works[at].cap
      and if plan[at] <= works[at].cap and covers_lateness(works[at], plan[at]) {
        result[at] == plan[at]
      }
  }

  // Each assignment keeps as many of its days as it can.
  claim every at in 0..works.size {
    result[at] <= plan[at] and every more in result[at] + 1..=min(plan[at], works[at].cap) {
      not covers_lateness(works[at], more)
    }
  }

  List.filled_by(works.size, at => works[at].days_held(min(plan[at], works[at].cap)))
}

// Which score to drop depends on where the days go, and the other way round, so this tries each.
fn best_allocation(works: [Work], allowance: Days, kept: [Days]) -> Allocation {
  claim is_sound(works, allowance, result)
  claim every other: List<Days> {
    if within_limits(works, allowance, other) { never_beats(works, other, result.total) }
  }

  choices = totals.drop_choices(works)
  var best = best_dropping(works, allowance, kept, choices[0])
  for at in 1..choices.size {
    invariant every tried in 0..at { is_unbeaten(works, allowance, choices[tried], best.total) }

    candidate = best_dropping(works, allowance, kept, choices[at])
    proof totals.a_higher_limit_holds(works, best.total, candidate.total)
    is_calmer = upheaval(candidate.plan, kept) < upheaval(best.plan, kept)
    if candidate.total.is_above(best.total)
        or (is_calmer and not best.total.is_above(candidate.total)) {
      best = candidate
    }
  }

  best
}

// The days that a plan takes from where they were, and the days that it spends.
fn upheaval(plan: [Days], kept: [Days]) -> (Int, Int) {
  var removed = 0
  for at, days in plan { removed += max(kept[at] - days, 0) }
  (removed, plan.sum())
}

fn best_dropping(works: [Work], allowance: Days, kept: [Days], dropped: Int?) -> Allocation {
  proved require may_drop(works, dropped)
  claim is_sound(works, allowance, result) and is_unbeaten(works, allowance, dropped, result.total)

  menus = List.filled_by(works.size, at => menu(works, at, allowance, kept[at], dropped))
  chosen = knapsack.best_plan(menus, allowance)
  plan: List<Days> = List.filled_by(works.size, at => works[at].days_held(chosen[at]))
  proof trimming_keeps_the_credit(works, allowance, dropped, menus, chosen, plan)
  prove every other: List<Days> {
    if within_limits(works, allowance, other) {
      earned(works, other, dropped) <= earned(works, plan, dropped)
    }
  } by {
    the_menus_cover_every_plan(
      works,
      allowance,
      dropped,
      menus,
      other,
      earned(works, plan, dropped),
    )
  }

  Allocation { plan, total: totals.total_dropping(works, plan, dropped) }
}

fn menu(works: [Work], at: Int, allowance: Days, days_before: Days, dropped: Int?) -> Menu {
  claim is_menu(works, at, allowance, dropped, result)

  work = works[at]
  most = min(min(work.cap, allowance), work.most_days_late())
  List.filled_by(most + 1, days => {
    Merit {
      credit: totals.credit(works, at, days, dropped),
      days_removed: max(days_before - work.days_held(days), 0),
      days_spent: days,
    }
  })
}
