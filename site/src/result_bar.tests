import test_tabs { BrowserTab, css, wait }
import ./helpers { at }
import ./screen { board, cut, cut_winner, drawn_lids, open_searched }

with test_tabs

fn result(tab: BrowserTab) -> List<Text> { tab.texts(css(".result hgroup > *")) }

test "a win with too many lids is praised, and says what earns the star" {
  tab = open_searched()
  expect result(tab)[0] == "Turn every egg green"
  cut(tab, [at(2, 1), at(2, 0)])
  wait(1s)
  expect result(tab)
    == ["Always one egg over!", "You did it with 3 lids. It can be done with 2, for a star."]
  expect tab.count(css(".trays .star")) == 0
}

test "a winning set can be brought back after it's been spoiled" {
  tab = open_searched()
  expect not tab.is_visible("Back to your best")
  cut_winner(tab)
  tab.click("Clear")
  tab.click("Back to your best")
  wait(1s)
  expect drawn_lids(tab, board, :dozen) == "AAAA-A.BB-ABBB"
  expect result(tab)[1] == "You did it with just 2 lids, which earns this tray's star."
}
