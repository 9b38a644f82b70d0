import test_tabs { BrowserTab, css, wait }
import ./helpers { at }
import ./screen { board, cut, cut_winner, drawn_verdicts, open_searched, point }

with test_tabs

fn status(tab: BrowserTab) -> Text { tab.texts(css("#verdict-status"))[0] }

test "the eggs are colored and counted" {
  tab = open_searched()
  expect drawn_verdicts(tab, :dozen) == "oooo-xoox-oooo"
  expect status(tab) == "10 of 12 eggs can be left out. Reshape the lids to free the other 2."
  expect tab.is_visible(css("[aria-label=\"row 2, column 1: can't be left out\"]"))
}

test "no color outlasts the lids that earned it" {
  tab = open_searched()
  cut(tab, [at(0, 0)])
  expect drawn_verdicts(tab, :dozen) == "????-????-????"
  wait(1s)
  expect drawn_verdicts(tab, :dozen) == "????-????-????"
  expect status(tab) == "Every egg is undecided until the lids are ready."
}

test "a search that's overtaken by a change starts over with the new lids" {
  tab = open_searched()
  cut(tab, [at(0, 1), at(0, 2), at(0, 3), at(1, 3), at(1, 2), at(2, 2), at(2, 3), at(2, 1)])
  wait(1s)
  expect drawn_verdicts(tab, :dozen) == "xxxx-xoox-xxxx"
  tab.click("Undo")
  wait(110ms)
  expect drawn_verdicts(tab, :dozen) == "oooo-x???-????" and status(tab) == "Searching…"
  tab.click("Redo")
  expect drawn_verdicts(tab, :dozen) == "????-????-????"
  wait(1s)
  expect drawn_verdicts(tab, :dozen) == "xxxx-xoox-xxxx"
}

test "the colors go as soon as a stroke changes the lids, before it's let go" {
  tab = open_searched()
  cut_winner(tab)
  expect status(tab) == "All 12 eggs can be left out!" and tab.is_visible("Play or print it")
  point(tab, board, at(2, 0))
  tab.pointer_down()
  point(tab, board, at(2, 1))
  expect drawn_verdicts(tab, :dozen) == "????-????-????" and not tab.is_visible("Play or print it")
  expect tab.count(css("#packing-board .lid")) == 0
}

test "each arrow points at the next egg, unless it's off the tray or part of a shortcut" {
  tab = open_searched()
  tab.focus("Eggs to point at")
  for key in ["left", "down", "down", "right", "right", "right", "up", "left", "ctrl+left"] {
    tab.press(key)
  }

  expect tab.texts(css("#packing-status")) == ["This leaves out the egg in row 2, column 3."]
}

test "a search that's cut short by another tray colors nothing there, and records no win" {
  tab = open_searched()
  cut(tab, [at(2, 1), at(2, 0)])
  wait(110ms)
  expect drawn_verdicts(tab, :dozen) == "oooo-o???-????" and not tab.is_visible("Play or print it")
  tab.click("Square")
  wait(1s)
  expect drawn_verdicts(tab, :square) == "????-????-????-????"
  expect tab.texts(css("#record-dozen, #record-square")) == ["12 eggs", "16 eggs"]
}
