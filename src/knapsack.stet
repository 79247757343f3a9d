// Shares a budget of days among assignments. A penalty's steps can be any size, so the next day may
// save nothing while two save a lot. Taking the best day each time would miss that, so this uses
// dynamic programming.

// What a choice is worth. Credit comes first, then leaving days in place, and then saving days.
pub data Merit { credit: Int = 0, days_removed: Int = 0, days_spent: Int = 0 }

// The merit of spending 0 days on one assignment, 1 day, and so on.
pub type Menu = List<Merit> where it.size > 0

// The best way to spend a budget on the first few assignments, and the days for the last of them.
data Cell { merit: Merit, days: Size }

fn Merit.plus(self, other: Merit) -> Merit {
  Merit {
    credit: @credit + other.credit,
    days_removed: @days_removed + other.days_removed,
    days_spent: @days_spent + other.days_spent,
  }
}

fn Merit.beats(self, other: Merit) -> Bool {
  if @credit != other.credit { return @credit > other.credit }
  (@days_removed, @days_spent) < (other.days_removed, other.days_spent)
}

// `earlier` has a cell for each budget, and covers the assignments before this one.
fn best_cell(earlier: [Cell], menu: Menu, budget: Size) -> Cell {
  require budget < earlier.size

  var best = Cell { merit: earlier[budget].merit.plus(menu[0]), days: 0 }
  for days in 1..min(menu.size, budget + 1) {
    merit = earlier[budget - days].merit.plus(menu[days])
    if merit.beats(best.merit) { best = Cell { merit, days } }
  }

  best
}

// Returns the days to spend on each assignment. Of equal plans, it favors the earlier assignments.
pub fn best_plan(menus: [Menu], budget: Size) -> List<Int> {
  var rows: List<List<Cell>> = [List.filled(budget + 1, Cell { merit: Merit {}, days: 0 })]
  for at, menu in menus {
    row = List.filled_by(budget + 1, left => best_cell(rows[at], menu, left))
    rows.push(row)
  }

  var plan = List.filled(menus.size, 0), left: Int = budget
  for at in reverse 0..menus.size {
    plan[at] = rows[at + 1][left].days
    left -= plan[at]
  }

  plan
}
