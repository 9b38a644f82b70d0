// README.md has this table, so change both or neither.
test "each tray has the size, the minimum and the star that README.md gives" {
  expect Tray.all.map(tray => "{tray.title} {tray.rows}x{tray.columns} {tray.min_lid} {tray.par}")
    == [
      "Dozen 3x4 3 2", "Fifteen 3x5 3 3", "Square 4x4 4 2", "Score 4x5 4 3", "Crate 5x5 5 3",
      "Flat 5x6 5 3",
    ]
}
