import test_tabs { TabStorageArea, css, open_tab, wait }
import ./card { Card }
import ./helpers { at }
import ./screen {
  all_saved, board, cut, cut_winner, drawn_lids, drawn_verdicts, egg_at, first_cut, open_searched,
  record, store_cut,
}

with test_tabs

test "each tray keeps its own cut, through a switch and a reload" {
  tab = open_searched()
  cut(tab, [at(0, 1), at(0, 2)])
  tab.click("Square")
  expect drawn_verdicts(tab, :square) == "????-????-????-????" and tab.is_disabled("Undo")
  cut(tab, [at(3, 0), at(3, 3)])
  tab.reload()
  expect drawn_lids(tab, board, :square) == "....-....-....-AAAA"
  tab.click("Dozen")
  expect drawn_lids(tab, board, :dozen) == "AAAB-A.BB-ACCC"
}

test "an undo and a redo are saved too" {
  (tab, other) = (open_tab("/"), open_tab("/"))
  tab.click("Clear")
  tab.click("Undo")
  expect drawn_lids(other, board, :dozen) == first_cut
  tab.click("Redo")
  expect drawn_lids(other, board, :dozen) == "....-....-...."
}

test "an egg that was chosen on a large tray isn't kept for a small one" {
  tab = open_tab("/")
  tab.click("Flat")
  tab.click(css("#verdict-board {egg_at(at(4, 5))}"))
  tab.click("Dozen")
  wait(1s)
  expect tab.texts(css("#packing-status")) == ["This leaves out the egg in row 1, column 1."]
}

test "a win is recorded, and a near miss isn't" {
  tab = open_searched()
  expect record(tab, :dozen) == "12 eggs"
  cut_winner(tab)
  expect drawn_lids(tab, board, :dozen) == "AAAA-A.BB-ABBB"
  tab.click("Clear")
  tab.reload()
  expect record(tab, :dozen) == "Won with 2 lids" and tab.count(css(".trays .star")) == 1
}

test "a saved best counts only if it wins when it's searched again" {
  tab = open_tab("/")
  tab.store(
    :unsent,
    "one-egg-over",
    `{"best_cuts":{"dozen":".AAA-AAAA-AAAA","square":"AAAA-A.BB-ABBB-ABBB","flat":"A.....-......-......-......-......"}}`,
  )
  tab.reload()
  expect tab.texts(css(".trays small"))
    == ["12 eggs", "15 eggs", "Won with 2 lids", "20 eggs", "25 eggs", "30 eggs"]
  expect tab.count(css(".trays .star")) == 1 and tab.count(css(".trays .green")) == 1
  expect not tab.is_visible("Back to your best")
  cut_winner(tab)
  expect record(tab, :dozen) == "Won with 2 lids"
}

test "a tab follows what another tab cuts, and can't undo past it" {
  (first, second) = (open_tab("/"), open_tab("/"))
  cut(second, [at(0, 0)])
  first.click("Clear")
  expect drawn_lids(second, board, :dozen) == "....-....-...."
  expect second.is_disabled("Undo")
}

test "cutting still works when nothing can be saved" {
  tab = open_tab("/")
  tab.set_storage_full(true)
  cut(tab, [at(0, 1), at(0, 2)])
  expect drawn_lids(tab, board, :dozen) == "AAAB-A.BB-ACCC"
}

test "each tray tells the player its own minimum" {
  tab = open_tab("/")
  for (title, minimum) in [
    ("Dozen", 3), ("Fifteen", 3), ("Square", 4), ("Score", 4), ("Crate", 5), ("Flat", 5),
  ] {
    tab.click(title)
    expect tab.texts(css(".cutting strong")) == ["Each lid covers at least {minimum}."]
  }
}

test "two tabs that search at the same time both keep their wins" {
  first = open_tab("/")
  first.store(
    :unsent,
    "one-egg-over",
    `{"drafts":{"dozen":"AAAA-A.BB-ABBB","square":"AAAA-A.BB-ABBB-ABBB"}}`,
  )
  first.reload()
  second = open_tab("/")
  second.click("Square")
  expect record(first, :dozen) == "12 eggs"
  wait(1s)
  for tab in [first, second] {
    expect tab.texts(css("#record-dozen, #record-square")) == ["Won with 2 lids", "Won with 2 lids"]
  }
}

test "what an earlier version saved is carried over, and left as it was" {
  earlier = `{"open_tray":"square","drafts":{"dozen":"AAA.-....-....","square":"AAAA-....-....-...."},"best_cuts":{"dozen":"AAAA-A.BB-ABBB"}}`
  area: TabStorageArea = each(:local, :unsent)
  tab = open_tab("/")
  tab.store(area, "one-egg-over", earlier)
  tab.reload()
  cut(tab, [at(3, 0), at(3, 3)])
  tab.reload()
  expect drawn_lids(tab, board, :square) == "AAAA-....-....-BBBB"
  tab.click("Dozen")
  expect drawn_lids(tab, board, :dozen) == "AAA.-....-...."
  expect record(tab, :dozen) == "Won with 2 lids" and tab.stored(area, "one-egg-over") == earlier
}

test "opening a tray doesn't overwrite a cut that this tab hasn't heard of yet" {
  tab = open_tab("/")
  store_cut(tab, :square, "AAAA-....-....-....", is_heard: false)
  tab.click("Square")
  tab.reload()
  expect drawn_lids(tab, board, :square) == "AAAA-....-....-...."
}

test "opening any tray saves only which one is open, and shows its newest cut" {
  tab = open_tab("/")
  for tray in Tray.all.reversed() {
    newest = "A" + Card(tray).spelled()[1..]
    store_cut(tab, tray, newest, is_heard: false)
    rest = all_saved(tab).filter(entry => entry.0 != "one-egg-over/open")
    tab.click(tray.title)
    expect all_saved(tab) == rest + [("one-egg-over/open", some("{tray.name}"))]
    expect drawn_lids(tab, board, tray) == newest
  }
}

test "until a tray's cut is saved, one in an earlier version's tab is followed too" {
  tab = open_tab("/")
  tab.store(:local, "one-egg-over", `{"drafts":{"square":"AAAA-....-....-...."}}`)
  tab.click("Square")
  expect drawn_lids(tab, board, :square) == "AAAA-....-....-...."
}
