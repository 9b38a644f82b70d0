import ./helpers { at, kit_of }
import ./tray { Tray, par_cut }

// Lid A is a line along the top, B is a square on the left, and C is a square on the right.
fn as_cut() -> Attempt {
  var attempt = Attempt(kit_of(:dozen, ".AAA-BBCC-BBCC"), true)
  attempt.arrange(attempt.kit.lids.map(lid => Pose.as_cut(lid.shape)))
  attempt
}

test "progress says what's wrong with a packing" {
  var attempt = as_cut()
  expect attempt.progress(at(0, 0)) == :packed and attempt.progress(at(0, 3)) == :spare_covered
  attempt.slide(at(0, -1))
  expect attempt.progress(at(0, 0)) == :overlapping
  attempt.slide(at(0, 2))
  expect attempt.progress(at(0, 0)) == :bare(2)
}

test "of two lids on one cell, the top one is picked up" {
  var attempt = as_cut()
  expect attempt.pick_up(at(1, 0)) and attempt.in_hand() == 1
  attempt.slide(at(-1, 0))
  expect attempt.pick_up(at(0, 1)) and attempt.in_hand() == 1
  expect not attempt.pick_up(at(2, 0))
}

test "a lid turns about the cell that's given" {
  var attempt = as_cut()
  expect attempt.pick_up(at(0, 3))
  attempt.turn(:left, at(0, 3))
  expect Set.of(attempt.cells(0)) == Set.of([at(0, 3), at(1, 3), at(2, 3)])
}

type Move = next | slide(row: i8, column: i8) | turn(Turn)

test "lids start apart and off the tray, and never leave the table" (
  tray: Tray,
  is_wide: Bool,
  moves: List<Move>,
) {
  var attempt = Attempt(kit_of(tray, par_cut(tray)), is_wide)
  cells = attempt.stack.flat_map(lid => attempt.cells(lid))
  expect Set.of(cells).size == tray.egg_count() - 1 and not cells.any(cell => tray.has(cell))
  for move in moves {
    match move {
      :next => attempt.pick_next()
      :slide(row, column) => attempt.slide(at(row, column))
      :turn(turn) => attempt.turn(turn, attempt.middle())
    }

    for cell in attempt.cells(attempt.in_hand()) {
      on_table = cell.minus(attempt.table.corner)
      expect 0 <= on_table.row < attempt.table.rows and 0 <= on_table.column < attempt.table.columns
    }
  }
}
