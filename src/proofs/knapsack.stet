part of knapsack

// The credit for spending `days` here, and the rest of the budget on the earlier assignments.
spec fn credit_by(earlier: [Cell], menu: [Merit], budget: Int, days: Int) -> Int {
  if 0 <= days < menu.size and days <= budget < earlier.size {
    earlier[budget - days].merit.credit + menu[days].credit
  } else {
    0
  }
}

spec fn is_reachable(earlier: [Cell], menu: [Merit], budget: Int, cell: Cell) -> Bool {
  cell.days <= budget
    and cell.days < menu.size
    and cell.merit.credit == credit_by(earlier, menu, budget, cell.days)
}

spec fn is_best_cell(earlier: [Cell], menu: [Merit], budget: Int, cell: Cell) -> Bool {
  is_reachable(earlier, menu, budget, cell) and every days in 0..min(menu.size, budget + 1) {
    credit_by(earlier, menu, budget, days) <= cell.merit.credit
  }
}

// Whether `rows` is right for the first `count` assignments.
spec fn is_table(menus: [Menu], budget: Int, rows: [List<Cell>], count: Int) -> Bool {
  0 <= count <= menus.size
    and rows.size == count + 1
    and (every at in 0..=count { rows[at].size == budget + 1 })
    and (every cell in rows[0] { cell.merit.credit == 0 })
    and every at in 0..count {
      every left in 0..=budget { is_best_cell(rows[at], menus[at], left, rows[at + 1][left]) }
    }
}

proof fn no_plan_beats_the_table(
  menus: [Menu],
  budget: Int,
  rows: [List<Cell>],
  plan: [Int],
  count: Int,
  left: Int,
) {
  require is_table(menus, budget, rows, menus.size), fits(menus, budget, plan)
  require 0 <= count <= menus.size, plan[..count].sum() <= left, 0 <= left <= budget
  decreases count
  claim plan_credit(menus, plan, 0, count) <= rows[count][left].merit.credit

  if count > 0 {
    last = count - 1
    no_plan_beats_the_table(menus, budget, rows, plan, last, left - plan[last])
  }
}
