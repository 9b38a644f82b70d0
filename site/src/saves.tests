// Saving under today's keys: what's saved and when, failed saves, and two tabs that save at once.
import test_tabs { BrowserTab, css, open_tab, role, wait }
import ./card { Card }
import ./helpers { at }
import ./screen {
  board, change_two_trays, cut, cut_winner, drawn_cut, drawn_verdicts, first_cut, open_searched,
  open_title, point, record,
}
import ./stored { Deed, all_saved, open_key, saved_by, store_best, store_cut, store_open_tray }
import ./tray { Tray }

with test_tabs

const three_lids = "AABB-A.BB-CCCC"
const square_winner = "AAAA-A.BB-ABBB-ABBB"

test "each tray's own cut outlasts a switch and a reload" {
  tab = open_searched()
  cut(tab, [at(0, 1), at(0, 2)])
  tab.click("Square")
  expect drawn_verdicts(tab, :square) == "????-????-????-????" and tab.is_disabled("Undo")
  cut(tab, [at(3, 0), at(3, 3)])
  tab.reload()
  expect drawn_cut(tab, :square) == "....-....-....-AAAA"
  tab.click("Dozen")
  expect drawn_cut(tab, :dozen) == "AAAB-A.BB-ACCC"
}

test "an undo and a redo are saved too" {
  (tab, other) = (open_tab("/"), open_tab("/"))
  tab.click("Clear")
  tab.click("Undo")
  expect drawn_cut(other, :dozen) == first_cut
  tab.click("Redo")
  expect drawn_cut(other, :dozen) == "....-....-...."
}

test "a saved best counts only if it wins when it's searched again" {
  tab = open_tab("/")
  store_best(tab, :dozen, ".AAA-AAAA-AAAA")
  store_best(tab, :square, square_winner)
  store_best(tab, :flat, "A.....-......-......-......-......")
  tab.reload()
  expect tab.texts(css(".trays small"))
    == ["12 eggs", "15 eggs", "Won with 2 lids", "20 eggs", "25 eggs", "30 eggs"]
  expect tab.count(css(".trays .star")) == 1 and tab.count(css(".trays .green")) == 1
  expect not tab.is_visible("Back to your best")
  cut_winner(tab)
  expect record(tab, :dozen) == "Won with 2 lids"
}

test "an entry that can't be used is passed over, with no warning, and the rest still count" {
  tab = open_tab("/")
  store_open_tray(tab, "gross")
  store_cut(tab, :dozen, "AA")
  store_best(tab, :dozen, "AABB-A.BB-ACCC")
  store_best(tab, :square, square_winner)
  tab.reload()
  expect open_title(tab) == "Dozen" and drawn_cut(tab, :dozen) == "....-....-...."
  expect record(tab, :dozen) == "12 eggs" and not tab.is_visible("Back to your best")
  expect record(tab, :square) == "Won with 2 lids"
  expect tab.count(css(".star")) == 1 and tab.count(css("#record-square .star")) == 1
  expect tab.count(role(:alert)) == 0
}

test "opening a tray doesn't overwrite a cut that this tab hasn't heard of yet" {
  tab = open_tab("/")
  store_cut(tab, :square, "AAAA-....-....-....", is_heard: false)
  tab.click("Square")
  tab.reload()
  expect drawn_cut(tab, :square) == "AAAA-....-....-...."
}

test "opening any tray saves only which one is open, and shows its newest cut" {
  tab = open_tab("/")
  for tray in Tray.all.reversed() {
    newest = "A" + Card(tray).spelled()[1..]
    store_cut(tab, tray, newest, is_heard: false)
    rest = all_saved(tab).filter(entry => entry.0 != open_key)
    tab.click(tray.title)
    expect all_saved(tab) == rest + [(open_key, some("{tray.name}"))]
    expect drawn_cut(tab, tray) == newest
  }
}

// It has three lids, like the winner that's one stroke from the first cut.
const saved_best = "AAAB-C.BB-CCCB"

fn open_with_best() -> BrowserTab {
  tab = open_tab("/")
  store_best(tab, :dozen, saved_best)
  tab
}

test "a winning stroke that's taken back doesn't replace the best" {
  tab = open_with_best()
  point(tab, board, at(2, 1))
  tab.pointer_down()
  point(tab, board, at(2, 0))
  wait(1s)
  expect tab.is_visible("All 12 eggs can be left out!")
  tab.press("escape")
  tab.pointer_up()
  tab.click("Back to your best")
  expect drawn_cut(tab, :dozen) == saved_best
}

test "no stroke saves anything until it's let go, however long it's held" {
  set_time_limit(2m)
  tab = open_with_best()
  saved = all_saved(tab)
  eggs = Tray.dozen.eggs()
  for from in eggs {
    for to in eggs.filter(egg => egg.touches(from)) {
      point(tab, board, from)
      tab.pointer_down()
      point(tab, board, to)
      wait(1s)
      tab.press("escape")
      tab.pointer_up()
      expect all_saved(tab) == saved
    }
  }
}

test "a win that's found during a stroke is saved when that's let go" {
  tab = open_tab("/")
  point(tab, board, at(2, 1))
  tab.pointer_down()
  point(tab, board, at(2, 0))
  wait(1s)
  tab.pointer_up()
  tab.click("Clear")
  tab.reload()
  tab.click("Back to your best")
  expect drawn_cut(tab, :dozen) == "AABB-A.BB-CCCC"
}

test "a win that's left before its search ends is recorded when its tray is next opened" {
  tab = open_tab("/")
  cut(tab, [at(2, 1), at(2, 0)])
  tab.click("Square")
  tab.reload()
  wait(1s)
  expect open_title(tab) == "Square" and record(tab, :dozen) == "12 eggs"
  tab.click("Dozen")
  wait(1s)
  expect record(tab, :dozen) == "Won with 3 lids"
}

test "cutting still works when nothing can be saved" {
  tab = open_tab("/")
  tab.set_storage_full(true)
  cut(tab, [at(0, 1), at(0, 2)])
  expect drawn_cut(tab, :dozen) == "AAAB-A.BB-ACCC"
}

test "the trays' cuts and histories last when nothing can be saved" {
  tab = open_tab("/")
  tab.set_storage_full(true)
  change_two_trays(tab)
  tab.click("Dozen")
  expect drawn_cut(tab, :dozen) == "....-....-...."
  tab.click("Undo")
  expect drawn_cut(tab, :dozen) == first_cut
  tab.click("Square")
  expect drawn_cut(tab, :square) == "....-....-....-AAAA" and tab.is_enabled("Undo")
}

test "a failed save is reported until the next one, which saves every tray's cut" {
  tab = open_tab("/")
  tab.set_storage_full(true)
  change_two_trays(tab)
  expect tab.texts(role(:alert)) == ["Your changes couldn't be saved on this device. Dismiss"]
  if each(false, true) {
    tab.click("Dismiss")
    expect tab.count(role(:alert)) == 0
  }

  tab.set_storage_full(false)
  tab.click("Flat")
  expect tab.count(role(:alert)) == 0
  tab.reload()
  tab.click("Dozen")
  expect drawn_cut(tab, :dozen) == "....-....-...."
  tab.click("Square")
  expect drawn_cut(tab, :square) == "....-....-....-AAAA"
}

test "a warning that's dismissed stays away until a save has worked and another fails" {
  tab = open_tab("/")
  tab.set_storage_full(true)
  for label in ["Clear", "Dismiss", "Undo"] { tab.click(label) }
  expect tab.count(role(:alert)) == 0
  tab.set_storage_full(false)
  tab.click("Redo")
  tab.set_storage_full(true)
  tab.click("Undo")
  expect tab.count(role(:alert)) == 1 and drawn_cut(tab, :dozen) == first_cut
  tab.reload()
  expect drawn_cut(tab, :dozen) == "....-....-...."
}

test "two tabs that search at the same time both save their wins" {
  first = open_tab("/")
  store_cut(first, :dozen, "AAAA-A.BB-ABBB")
  store_cut(first, :square, square_winner)
  first.reload()
  second = open_tab("/")
  second.click("Square")
  expect record(first, :dozen) == "12 eggs"
  wait(1s)
  for tab in [first, second] {
    expect tab.texts(css("#record-dozen, #record-square")) == ["Won with 2 lids", "Won with 2 lids"]
  }
}

test "a tap at any moment after a win stays in both tabs, and a win that was shown counts" {
  set_time_limit(2m)
  (pressed_after, held_for) = each((0ms, 0ms), (0ms, 1s), (230ms, 20ms), (240ms, 0ms), (1s, 0ms))
  var tabs: List<BrowserTab> = [open_tab("/")]
  if each(false, true) { tabs.push(open_tab("/")) }
  tab = tabs[0]
  cut(tab, [at(2, 1), at(2, 0)])
  wait(pressed_after)
  point(tab, board, at(0, 0))
  tab.pointer_down()
  wait(held_for)
  has_shown_win = tab.is_visible("Always one egg over!")
  expect has_shown_win == (pressed_after + held_for >= 240ms)
  tab.pointer_up()
  wait(1s)
  for watched in tabs {
    expect drawn_cut(watched, :dozen) == ".ABB-D.BB-CCCC"
    expect record(watched, :dozen) == if has_shown_win { "Won with 3 lids" } else { "12 eggs" }
  }

  for spelling in [three_lids, first_cut] {
    tab.click("Undo")
    expect drawn_cut(tab, :dozen) == spelling
  }
}

// Each of these cuts wins, and none has been searched yet.
fn open_on_winners(browser: Str) -> BrowserTab {
  tab = open_tab("/", browser)
  store_cut(tab, :dozen, three_lids)
  store_cut(tab, :square, square_winner)
  tab
}

// A tab that saves at the same moment as another has seen nothing of that save. So the late tab
// here has a browser of its own, and what it wrote there is put on top of what the player saved.
test "no save that's made at the same moment takes away the player's cut, history or best" {
  set_time_limit(2m)
  late = open_on_winners("late")
  deed = each(Deed.all)
  writes = saved_by(late, deed)
  expect writes.is_empty() == (deed == :ask_for_hint)
  late.close()

  tab = open_on_winners("player")
  cut(tab, [at(1, 0), at(2, 0)])
  cut_winner(tab)
  tab.click("Clear")
  for (key, text) in writes { tab.store(:unsent, key, text) }
  expect drawn_cut(tab, :dozen) == "....-....-...." and tab.is_enabled("Undo")
  tab.reload()
  tab.click("Dozen")
  expect drawn_cut(tab, :dozen) == "....-....-...." and record(tab, :dozen) == "Won with 2 lids"
  expect record(tab, :square) == if deed == :win_elsewhere { "Won with 2 lids" } else { "16 eggs" }
  tab.click("Square")
  expect (drawn_cut(tab, :square) == "....-....-....-....") == (deed == :cut_elsewhere)
}

test "a tab that has missed a later win doesn't put an earlier one back as the best" {
  tab = open_on_winners("tab")
  store_cut(tab, :dozen, first_cut, is_heard: false)
  store_best(tab, :dozen, "AAAB-C.BB-CCCB", is_heard: false)
  wait(1s)
  tab.click("Back to your best")
  expect drawn_cut(tab, :dozen) == "AAAB-C.BB-CCCB"
}
