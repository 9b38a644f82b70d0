import test_tabs { BrowserTab, css, wait }
import ./helpers { at }
import ./screen { board, drawn_lids, drawn_verdicts, egg_at, open_searched }
import ./tray { Tray }

with test_tabs

fn drawn(tab: BrowserTab) -> Text { drawn_lids(tab, "#packing-board", :dozen) }

fn status(tab: BrowserTab) -> Text { tab.texts(css("#packing-status"))[0] }

fn egg(cell: Cell) -> Text { css("#verdict-board {egg_at(cell)}") }

test "each green egg's picture leaves just that egg bare, and covers no egg twice" {
  set_time_limit(2m)
  tab = open_searched()
  for spare in Tray.dozen.eggs() {
    if spare == at(1, 0) or spare == at(1, 3) { continue }
    tab.click(egg(spare))
    spelling = drawn(tab)
    expect spelling.find('.') == spare.row * 5 + spare.column
    expect spelling.bytes.sorted() == "--.AAAABBBBCCC".bytes
  }
}

test "a red egg has no lids round it, and says why" {
  tab = open_searched()
  expect status(tab) == "This leaves out the egg in row 1, column 1."
  tab.press_in("Eggs to point at", "down")
  expect status(tab) == "Every way has been tried, and none leaves out the egg in row 2, column 1."
  expect drawn(tab) == "....-....-...." and tab.is_visible("No way to pack")
  expect tab.count(css("#packing-board {egg_at(at(1, 0))}.red")) == 1
  expect tab.count(css("#packing-board .sign")) == 1
  expect tab.is_disabled("Cut from this layout")
}

test "hovering shows an egg for a while, and then the chosen one comes back" {
  tab = open_searched()
  tab.click(egg(at(2, 1)))
  tab.hover(egg(at(0, 2)))
  expect status(tab) == "This leaves out the egg in row 1, column 3."
  tab.hover("Cut from this layout")
  expect status(tab) == "This leaves out the egg in row 3, column 2."
}

test "a packing can be taken to the cutting board" {
  tab = open_searched()
  packing = drawn(tab)
  tab.click("Cut from this layout")
  wait(1s)
  expect drawn_lids(tab, board, :dozen) == packing
  expect drawn_verdicts(tab, :dozen) == "oooo-xoox-oooo"
}
