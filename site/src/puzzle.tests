import ./helpers { at, kit_of }
import ./tray { par_cut }

test "every tray can be won at par" {
  for tray in Tray.all {
    kit = kit_of(tray, par_cut(tray))
    expect kit.lids.size == tray.par
    expect Puzzle.of(kit) is not none
  }
}

test "a kit that misses two eggs isn't a puzzle" {
  expect Puzzle.of(kit_of(:dozen, "AABB-A.BB-ACCC")) is none
}

test "the egg moves on by seven each day, and starts over after a round" {
  expect [-1, 0, 1, 2, 12].map(day => egg_on(:dozen, day))
    == [at(1, 1), at(0, 0), at(1, 3), at(0, 2), at(0, 0)]
}
