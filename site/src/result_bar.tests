import test_tabs { BrowserTab, css, wait }
import ./helpers { at }
import ./screen { cut, cut_winner, drawn_cells, drawn_lids, open_searched }

with test_tabs

fn result(tab: BrowserTab) -> List<Text> { tab.texts(css(".result hgroup > *")) }

test "a win with too many lids is praised, and says what earns the star" {
  tab = open_searched()
  expect result(tab)[0] == "Turn every egg green"
  cut(tab, [at(2, 1), at(2, 0)])
  wait(1s)
  expect result(tab)
    == ["Always one egg over!", "You did it with 3 lids. It can be done with 2, for a star."]
  expect tab.count(css(".trays .star")) == 0
}

test "a winning set can be brought back after it's been spoiled" {
  tab = open_searched()
  expect not tab.is_visible("Back to your best")
  cut_winner(tab)
  tab.click("Clear")
  tab.click("Back to your best")
  wait(1s)
  expect drawn_lids(tab, "#cutting-board", :dozen) == "AAAA-A.BB-ABBB"
  expect result(tab)[1] == "You did it with just 2 lids, which earns this tray's star."
}

test "hints come one lid at a time, and don't follow to another tray" {
  tab = open_searched()
  tab.click("Show a winning lid")
  expect tab.count(css(".hints .lid")) == 1
  expect Set.of(drawn_cells(tab, ".hints", "B"))
    == Set.of([at(0, 1), at(0, 2), at(1, 0), at(1, 1), at(1, 2)])
  tab.click("Show another")
  expect tab.count(css(".hints .lid")) == 2 and tab.is_visible("Hide hints")
  tab.click("Flat")
  expect tab.count(css(".hints .lid")) == 0
}
