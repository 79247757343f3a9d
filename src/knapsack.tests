fn menu(credits: [Int], days_before: Int = 0) -> Menu {
  List.filled_by(credits.size, days => {
    Merit { credit: credits[days], days_removed: max(days_before - days, 0), days_spent: days }
  })
}

test "two days that only pay together beat the best single day" {
  expect best_plan([menu([0, 5, 6]), menu([0, 0, 9])], 2) == [0, 2]
  expect best_plan([menu([0, 5, 6]), menu([0, 0, 9])], 3) == [1, 2]
}

test "a day that gains nothing isn't spent" {
  expect best_plan([menu([0, 5, 5]), menu([3, 3])], 5) == [1, 0]
}

test "a tie goes to where the days were, or else to the earlier assignment" {
  expect best_plan([menu([0, 5]), menu([0, 5], days_before: 1)], 1) == [0, 1]
  expect best_plan([menu([0, 5]), menu([0, 5])], 1) == [1, 0]
}

test "an unspent day is used before an idle one is moved" {
  expect best_plan([menu([0, 0], days_before: 1), menu([0, 5])], 2) == [1, 1]
}

expect best_plan([], 5).is_empty()
expect best_plan([menu([0, 5])], 0) == [0]
