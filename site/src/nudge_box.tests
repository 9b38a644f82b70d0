import test_tabs { BrowserTab, css, open_tab, wait }
import ./helpers { at }
import ./screen {
  ask, board, drawn_lids, drawn_marks, drawn_verdicts, first_cut, first_offer, flat_cut, looking,
  open_on, open_searched, point, record, said, shows_nothing,
}
import ./stored { all_saved, store_cut }
import ./tray { Tray }

with test_tabs

const no_nudge =
  "No change to one or two eggs frees more. Try a bigger change, or cut from another layout."

fn green_count(tab: BrowserTab) -> Int { tab.count(css("#verdict-board .green")) }

test "Nudge me is disabled without a red egg" {
  expect open_on(:square, "").is_disabled("Nudge me")
  expect open_on(:dozen, "AAAA-A.BB-ABBB").is_disabled("Nudge me")
  expect open_on(:dozen, "AAAB-A.BB-AACC").is_disabled("Nudge me")
}

test "Nudge me is disabled until the search ends, and during a stroke" {
  tab = open_tab("/")
  wait(110ms)
  expect drawn_verdicts(tab, :dozen) == "oooo-x???-????"
  expect tab.is_visible("Searching…") and tab.is_disabled("Nudge me")
  wait(1s)
  expect tab.is_enabled("Nudge me")
  point(tab, board, at(0, 0))
  tab.pointer_down()
  expect tab.is_disabled("Nudge me")
  tab.press("escape")
  expect tab.is_enabled("Nudge me")
}

test "looking, Another and No thanks change no cut, color, packing, history or save" {
  tab = open_searched()
  for label in ["Clear", "Undo"] { tab.click(label) }
  wait(1s)
  saved = all_saved(tab)
  packing = drawn_lids(tab, "#packing-board", :dozen)
  for label in ["Nudge me", "Another", "No thanks"] {
    tab.click(label)
    wait(1s)
    expect shows_nothing(tab) == (label == "No thanks")
    expect drawn_lids(tab, board, :dozen) == first_cut
    expect drawn_verdicts(tab, :dozen) == "oooo-xoox-oooo"
    expect drawn_lids(tab, "#packing-board", :dozen) == packing
    expect tab.is_disabled("Undo") and tab.is_enabled("Redo")
    expect all_saved(tab) == saved
  }
}

test "Another goes through the nudges in order, and then begins again" {
  tab = open_on(:fifteen, "AABCC-A.BCC-AABBC")
  expect green_count(tab) == 10
  ask(tab)
  offers = [
    "Give row 2, column 2 to A. Uncover row 3, column 4. Then 13 of 15 eggs can be left out.",
    "Give row 3, column 1 to B. Give row 3, column 2 to B. Then 12 of 15 eggs can be left out.",
    "Give row 1, column 1 to B. Give row 1, column 2 to B. Then 12 of 15 eggs can be left out.",
  ]

  marks = ["_____-_A___-___._", "_____-_____-BB___", "BB___-_____-_____"]
  for i in [0, 1, 2, 0] {
    expect said(tab) == ["Nudge {i + 1} of 3", offers[i]] and drawn_marks(tab, :fifteen) == marks[i]
    tab.click("Another")
  }
}

test "Another is disabled when there's only one nudge" {
  tab = open_on(:dozen, "AABB-AABB-AAB.")
  ask(tab)
  expect said(tab)[0] == "Nudge 1 of 1" and tab.is_disabled("Another")
}

test "asking twice gives one answer, and asking during an offer begins again" {
  tab = open_searched()
  tab.click("Nudge me")
  ask(tab)
  tab.click("Another")
  tab.click("Nudge me")
  expect said(tab) == [looking] and drawn_marks(tab, :dozen) == "____-____-____"
  wait(1s)
  expect said(tab) == first_offer
}

test "the page says when no change frees more" {
  (tray, spelling, green) =
    each((Tray.score, "AAAAA-BBACC-BBACC-AAA.C", 16), (Tray.dozen, "AAA.-AAAB-ABBB", 10))
  tab = open_on(tray, spelling)
  expect green_count(tab) == green
  tab.click("Nudge me")
  expect said(tab) == [looking]
  wait(1s)
  expect said(tab) == [no_nudge] and tab.count(css("#nudge button")) == 0
}

test "Do it makes the nudge that's shown, as one step, and its win is recorded" {
  tab = open_searched()
  ask(tab)
  expect said(tab) == first_offer and record(tab, :dozen) == "12 eggs"
  tab.click("Another")
  expect said(tab)
    == ["Nudge 2 of 21", "Give row 3, column 1 to C. Then 12 of 12 eggs can be left out."]
  tab.click("Do it")
  expect shows_nothing(tab) and drawn_lids(tab, board, :dozen) == "AABB-A.BB-CCCC"
  wait(1s)
  expect record(tab, :dozen) == "Won with 3 lids"
  tab.click("Undo")
  wait(1s)
  expect drawn_lids(tab, board, :dozen) == first_cut
  expect shows_nothing(tab) and tab.is_disabled("Undo")
}

test "a nudge may turn green eggs red, and its cut outlasts a reload" {
  tab = open_on(:fifteen, "AABCC-A.BCC-AABBC")
  before = drawn_verdicts(tab, :fifteen)
  expect before[7] == 'o' and before[9] == 'o'
  ask(tab)
  for label in ["Another", "Another", "Another", "Do it"] { tab.click(label) }
  wait(1s)
  expect drawn_verdicts(tab, :fifteen) == "ooooo-oxoxo-ooooo"
  tab.reload()
  expect drawn_lids(tab, board, :fifteen) == "AABCC-AABCC-AAB.C"
}

test "two nudges take the Flat from two green eggs to a win, with no star" {
  set_time_limit(2m)
  tab = open_on(:flat, flat_cut)
  expect green_count(tab) == 2
  ask(tab)
  expect said(tab) == [
    "Nudge 1 of 118",
    "Give row 1, column 3 to A. Give row 5, column 4 to C. Then 26 of 30 eggs can be left out.",
  ]

  tab.click("Do it")
  wait(1s)
  expect green_count(tab) == 26
  ask(tab)
  expect said(tab) == [
    "Nudge 1 of 3",
    "Give row 3, column 2 to A. Give row 4, column 2 to A. Then 30 of 30 eggs can be left out.",
  ]

  tab.click("Do it")
  wait(1s)
  expect drawn_lids(tab, board, :flat) == "AAABBB-AAABBB-AACBD.-CACCDD-CCCCDD"
  expect record(tab, :flat) == "Won with 4 lids" and tab.count(css(".star")) == 0
}

test "a nudge that wins at par earns the star, even when nothing can be saved" {
  tab = open_on(:dozen, "AABB-AABB-AAB.")
  tab.set_storage_full(each(false, true))
  ask(tab)
  tab.click("Do it")
  wait(1s)
  expect drawn_lids(tab, board, :dozen) == "AAAA-AABB-AAB."
  expect tab.count(css("#record-dozen .star")) == 1
}

test "a drag that begins on a mark goes to the lid under it" {
  tab = open_searched()
  ask(tab)
  tab.point_at(css(board), 232.0, -32.0)
  tab.pointer_down()
  point(tab, board, at(0, 1))
  tab.pointer_up()
  expect drawn_lids(tab, board, :dozen) == "ABBB-A.BB-ACCC" and shows_nothing(tab)
}

fn press_all(tab: BrowserTab, keys: Str) {
  for key in keys.words() { tab.press(key) }
}

test "a nudge can be stopped, refused and made by the keys, and the focus is never lost" {
  tab = open_searched()
  tab.press_in("Nudge me", "enter")
  press_all(tab, "tab")
  expect tab.is_focused("Stop")
  press_all(tab, "enter")
  expect shows_nothing(tab) and tab.is_focused("Nudge me")
  press_all(tab, "enter tab")
  wait(1s)
  expect said(tab) == first_offer and tab.is_focused("No thanks")
  press_all(tab, "space")
  expect shows_nothing(tab) and tab.is_focused("Nudge me")
  press_all(tab, "space")
  wait(1s)
  press_all(tab, "tab tab enter")
  expect said(tab)[0] == "Nudge 2 of 21" and tab.is_focused("Another")
  press_all(tab, "shift+tab enter")
  expect drawn_lids(tab, board, :dozen) == "AABB-A.BB-CCCC" and tab.is_focused(css("#nudge"))
  press_all(tab, "ctrl+z")
  expect drawn_lids(tab, board, :dozen) == first_cut
}

test "the focus stays by the board when its button goes, or is disabled" {
  tab = open_on(:dozen, "AAA.-AAAB-ABBB")
  tab.press_in("Nudge me", "enter")
  tab.press("tab")
  wait(1s)
  expect said(tab) == [no_nudge] and tab.is_focused(css("#nudge"))
  for label in ["Do it", "Another", "No thanks", "Nudge me"] {
    store_cut(tab, :dozen, first_cut)
    wait(1s)
    ask(tab)
    tab.focus(label)
    store_cut(tab, :dozen, "....-AAAA-....")
    wait(1s)
    expect shows_nothing(tab) and tab.is_focused(css("#nudge"))
  }
}

test "an answer doesn't take the focus from someone who has gone elsewhere" {
  tab = open_searched()
  tab.click("Nudge me")
  tab.press_in("Eggs to point at", "right")
  expect said(tab) == [looking]
  expect tab.texts(css("#packing-status")) == ["This leaves out the egg in row 1, column 2."]
  wait(1s)
  expect said(tab) == first_offer and tab.is_focused("Eggs to point at")
}
