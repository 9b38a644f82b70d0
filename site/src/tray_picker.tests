import test_tabs { css, open_tab, wait }
import ./helpers { at }
import ./screen { board, cut_winner, drawn_lids, egg_at, open_searched, record }

with test_tabs

test "an egg that was chosen on a large tray isn't kept for a small one" {
  tab = open_tab("/")
  tab.click("Flat")
  tab.click(css("#verdict-board {egg_at(at(4, 5))}"))
  tab.click("Dozen")
  wait(1s)
  expect tab.texts(css("#packing-status")) == ["This leaves out the egg in row 1, column 1."]
}

test "a win is recorded, and a near miss isn't" {
  tab = open_searched()
  expect record(tab, :dozen) == "12 eggs"
  cut_winner(tab)
  expect drawn_lids(tab, board, :dozen) == "AAAA-A.BB-ABBB"
  tab.click("Clear")
  tab.reload()
  expect record(tab, :dozen) == "Won with 2 lids" and tab.count(css(".trays .star")) == 1
}

test "each tray tells the player its own minimum" {
  tab = open_tab("/")
  for (title, minimum) in [
    ("Dozen", 3), ("Fifteen", 3), ("Square", 4), ("Score", 4), ("Crate", 5), ("Flat", 5),
  ] {
    tab.click(title)
    expect tab.texts(css(".cutting strong")) == ["Each lid covers at least {minimum}."]
  }
}
