part of allocation

spec fn is_sound(works: [Work], allowance: Int, found: Allocation) -> Bool {
  within_limits(works, allowance, found.plan)
    and only_covers_lateness(works, found.plan)
    and gives(works, found.plan, found.total)
}

// Whether no plan gives more than `total` with this drop.
spec fn is_unbeaten(works: [Work], allowance: Int, dropped: Int?, total: Total) -> Bool {
  every other: List<Days> {
    if within_limits(works, allowance, other) { gives_at_most(works, other, dropped, total) }
  }
}

// A menu only stops short of the limits where more days would have nothing to cover.
spec fn is_menu(works: [Work], at: Int, allowance: Int, dropped: Int?, merits: [Merit]) -> Bool {
  if not (0 <= at < works.size) { return false }
  work = works[at]
  most = merits.size - 1
  most <= work.cap
    and (most == min(work.cap, allowance)
      or every attempt in work.attempts { attempt.days_late <= most })
    and every days in 0..merits.size {
      merits[days].credit
        == if dropped == at { 0 } else { work.weight.units * best_score(work, days) }
    }
}

spec fn are_menus(works: [Work], allowance: Int, dropped: Int?, menus: [Menu]) -> Bool {
  menus.size == works.size
    and every at in 0..works.size { is_menu(works, at, allowance, dropped, menus[at]) }
}

proof fn trimming_keeps_the_credit(
  works: [Work],
  allowance: Int,
  dropped: Int?,
  menus: [Menu],
  chosen: [Int],
  plan: [Days],
) {
  require are_menus(works, allowance, dropped, menus), knapsack.fits(menus, allowance, chosen)
  require plan.size == works.size
  require every at in 0..works.size {
    plan[at] <= chosen[at] and best_score(works[at], plan[at]) == best_score(works[at], chosen[at])
  }

  claim within_limits(works, allowance, plan)
  claim earned(works, plan, dropped) == knapsack.plan_credit(menus, chosen, 0, menus.size)
}

proof fn spare_days_add_nothing(work: Work, enough: Int, more: Int) {
  require enough <= more
  claim if every attempt in work.attempts { attempt.days_late <= enough } {
    best_score(work, more) == best_score(work, enough)
  }
}

proof fn the_menus_cover_every_plan(
  works: [Work],
  allowance: Int,
  dropped: Int?,
  menus: [Menu],
  plan: List<Days>,
  most: Int,
) {
  require are_menus(works, allowance, dropped, menus), within_limits(works, allowance, plan)
  require every other: List<Int> {
    if knapsack.fits(menus, allowance, other) {
      knapsack.plan_credit(menus, other, 0, menus.size) <= most
    }
  }

  claim earned(works, plan, dropped) <= most

  cut = range_list(0, works.size).map(at => min(plan[at], menus[at].size - 1))
  prove every at in 0..works.size {
    totals.earned_at(works, plan, dropped, at) == knapsack.credit_at(menus, cut, at)
  } by {
    spare_days_add_nothing(works[at], cut[at], plan[at])
  }

  prove knapsack.plan_credit(menus, cut, 0, menus.size) <= most
}
