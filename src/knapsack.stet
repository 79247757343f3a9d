// Shares a budget of days among assignments. A penalty's steps can be any size, so the next day may
// save nothing while two save a lot. Taking the best day each time would miss that, so this uses
// dynamic programming.

part proofs/knapsack

// What a choice is worth. Credit comes first, then leaving days in place, and then saving days.
pub data Merit { credit: Int = 0, days_removed: Int = 0, days_spent: Int = 0 }

// The merit of spending 0 days on one assignment, 1 day, and so on.
pub type Menu = List<Merit> where it.size > 0

// The best way to spend a budget on the first few assignments, and the days for the last of them.
data Cell { merit: Merit, days: Size }

fn Merit.plus(self, other: Merit) -> Merit {
  Merit {
    credit: @credit + other.credit,
    days_removed: @days_removed + other.days_removed,
    days_spent: @days_spent + other.days_spent,
  }
}

fn Merit.beats(self, other: Merit) -> Bool {
  if @credit != other.credit { return @credit > other.credit }
  (@days_removed, @days_spent) < (other.days_removed, other.days_spent)
}

// `earlier` has a cell for each budget, and covers the assignments before this one.
fn best_cell(earlier: [Cell], menu: Menu, budget: Size) -> Cell {
  require budget < earlier.size
  claim is_best_cell(earlier, menu, budget, result)

  var best = Cell { merit: earlier[budget].merit.plus(menu[0]), days: 0 }
  for days in 1..min(menu.size, budget + 1) {
    // `best` is one of the choices.
    invariant is_reachable(earlier, menu, budget, best)

    // None of the choices so far earns more.
    invariant every fewer in 0..days {
      credit_by(earlier, menu, budget, fewer) <= best.merit.credit
    }

    merit = earlier[budget - days].merit.plus(menu[days])
    if merit.beats(best.merit) { best = Cell { merit, days } }
  }

  best
}

pub spec fn fits(menus: [Menu], budget: Int, plan: [Int]) -> Bool {
  plan.size == menus.size
    and plan.sum() <= budget
    and every at in 0..plan.size { 0 <= plan[at] < menus[at].size }
}

pub spec fn credit_at(menus: [Menu], plan: [Int], at: Int) -> Int {
  if 0 <= at < menus.size and at < plan.size and 0 <= plan[at] < menus[at].size {
    menus[at][plan[at]].credit
  } else {
    0
  }
}

// The credit from the assignments in `from..to`.
pub spec fn plan_credit(menus: [Menu], plan: [Int], from: Int, to: Int) -> Int {
  range_list(from, to).sum(at => credit_at(menus, plan, at))
}

// Returns the days to spend on each assignment. Of equal plans, it favors the earlier assignments.
pub fn best_plan(menus: [Menu], budget: Size) -> List<Int> {
  claim fits(menus, budget, result)
  claim every other: List<Int> {
    if fits(menus, budget, other) {
      plan_credit(menus, other, 0, menus.size) <= plan_credit(menus, result, 0, menus.size)
    }
  }

  rows = fill_table(menus, budget)
  plan = trace_back(menus, budget, rows)
  prove every other: List<Int> {
    if fits(menus, budget, other) {
      plan_credit(menus, other, 0, menus.size) <= rows[menus.size][budget].merit.credit
    }
  } by {
    no_plan_beats_the_table(menus, budget, rows, other, menus.size, budget)
  }

  plan
}

// Row n covers the first n assignments, and has a cell for each budget.
fn fill_table(menus: [Menu], budget: Size) -> List<List<Cell>> {
  claim is_table(menus, budget, result, menus.size)

  var rows: List<List<Cell>> = [List.filled(budget + 1, Cell { merit: Merit {}, days: 0 })]
  for at, menu in menus {
    invariant is_table(menus, budget, rows, at)

    row = List.filled_by(budget + 1, left => best_cell(rows[at], menu, left))
    rows.push(row)
  }

  rows
}

fn trace_back(menus: [Menu], budget: Size, rows: [List<Cell>]) -> List<Int> {
  proved require is_table(menus, budget, rows, menus.size)
  claim fits(menus, budget, result)
  claim plan_credit(menus, result, 0, menus.size) == rows[menus.size][budget].merit.credit

  var plan = List.filled(menus.size, 0), left: Int = budget
  for at in reverse 0..menus.size {
    invariant plan.size == menus.size and 0 <= left <= budget and plan.sum() + left == budget
    invariant rows[at][left].merit.credit + plan_credit(menus, plan, at, menus.size)
      == rows[menus.size][budget].merit.credit

    spec before = plan
    prove is_best_cell(rows[at], menus[at], left, rows[at + 1][left])
    plan[at] = rows[at + 1][left].days
    left -= plan[at]
    proof sum_same(
      range_list(at + 1, menus.size),
      i => credit_at(menus, before, i),
      i => credit_at(menus, plan, i),
    )
  }

  plan
}
