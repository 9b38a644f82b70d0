import ./helpers { at }

expect at(1, 1).touches(at(1, 2)) and at(1, 1).touches(at(0, 1))
expect not at(1, 1).touches(at(2, 2)) and not at(1, 1).touches(at(1, 1))

test "a path goes by touching cells, and is as short as it can be" (row: i8, column: i8) {
  goal = at(row, column)
  path = [at(0, 0)] + at(0, 0).path_to(goal)
  expect path.size == 1 + goal.row.abs() + goal.column.abs()
  expect path.last() == goal
  for i in 1..path.size { expect path[i].touches(path[i - 1]) }
}

test "the turns take a knight's move to all eight of its kind" {
  expect Turn.all.map(turn => turn.apply(at(-2, 1)))
    == [at(-2, 1), at(1, 2), at(2, -1), at(-1, -2), at(-2, -1), at(-1, 2), at(2, 1), at(1, -2)]
}

test "two turns come to one" {
  for first in Turn.all {
    for next in Turn.all {
      expect first.then(next).apply(at(-2, 1)) == next.apply(first.apply(at(-2, 1)))
    }
  }
}
