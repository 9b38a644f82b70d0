import test_tabs { BrowserTab, css, wait }
import ./helpers { at }
import ./screen { cut, drawn_verdicts, open_searched }

with test_tabs

fn status(tab: BrowserTab) -> Text { tab.texts(css("#verdict-status"))[0] }

test "the eggs are colored and counted" {
  tab = open_searched()
  expect drawn_verdicts(tab, :dozen) == "oooo-xoox-oooo"
  expect status(tab) == "10 of 12 eggs can be left out. Reshape the lids to free the other 2."
  expect tab.is_visible(css("[aria-label=\"row 2, column 1: can't be left out\"]"))
}

test "no color outlasts the lids that earned it" {
  tab = open_searched()
  cut(tab, [at(0, 0)])
  expect drawn_verdicts(tab, :dozen) == "????-????-????"
  wait(1s)
  expect drawn_verdicts(tab, :dozen) == "????-????-????"
  expect status(tab) == "Every egg is undecided until the lids are ready."
}

test "a search that's overtaken by a change starts over with the new lids" {
  tab = open_searched()
  cut(tab, [at(0, 1), at(0, 2), at(0, 3), at(1, 3), at(1, 2), at(2, 2), at(2, 3), at(2, 1)])
  wait(1s)
  expect drawn_verdicts(tab, :dozen) == "xxxx-xoox-xxxx"
  tab.click("Undo")
  wait(110ms)
  expect drawn_verdicts(tab, :dozen) == "oooo-x???-????" and status(tab) == "Searching…"
  tab.click("Redo")
  expect drawn_verdicts(tab, :dozen) == "????-????-????"
  wait(1s)
  expect drawn_verdicts(tab, :dozen) == "xxxx-xoox-xxxx"
}
