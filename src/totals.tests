import ./samples { droppable, work }

fn outcome(works: [Work]) -> (Percent?, Int?) {
  found = total(works, List.filled<Days>(works.size, 0))
  (found.percent(), found.dropped)
}

test "the total is the weighted average after penalties" {
  works = [work(1, [(60, 0)]), work(2, [(100, 1)])]
  expect total(works, [0, 0]).percent() == 80
  expect total(works, [0, 1]).percent() == 86.67
}

test "the lowest score after penalties is dropped" {
  expect outcome([droppable(1, [(70, 0)]), droppable(1, [(100, 3)]), droppable(1, [(90, 0)])])
    == (80, 1)
}

test "work with no mark counts as 0, and can be dropped" {
  expect outcome([droppable(1, [(80, 0)]), droppable(1, []), droppable(1, [])]) == (40, 1)
}

test "with unequal weights, the score that costs most is dropped" {
  expect outcome([droppable(1, [(50, 0)]), droppable(9, [(51, 0)]), work(9, [(100, 0)])]) == (95, 1)
}

test "nothing is dropped if that would lower the total, or leave no weight" {
  expect outcome([droppable(1, [(90, 0)]), work(1, [(50, 0)])]) == (70, none)
  expect outcome([droppable(1, [(90, 0)]), droppable(0, [])]) == (90, none)
}

test "with no weight there's no total, and nothing is dropped" {
  expect outcome([droppable(0, [(90, 0)]), droppable(0, [])]) == (none, none)
}
