import test_tabs { BrowserTab, css, open_tab, wait }
import ./helpers { at, spell }
import ./screen {
  ask, board, cut, drawn_lids, drawn_verdicts, first_cut, flat_cut, load_cut, open_on,
  open_searched, open_sized, point, record, said, shows_nothing,
}
import ./stored { all_saved, store_cut }
import ./tray { Tray }

with test_tabs

const first_offer: List<Text> = [
  "Nudge 1 of 21",
  "Give row 1, column 3 to A. Then 12 of 12 eggs can be left out.",
]

const looking = "Looking for a nudge…"

const no_nudge =
  "No change to one or two eggs frees more. Try a bigger change, or cut from another layout."

// Spells the marks on the board, with a dot for an egg that would be bare, and _ for no mark.
fn drawn_marks(tab: BrowserTab, tray: Tray) -> Text {
  spell(tray, egg => {
    mark = "{board} .nudge-mark[transform='translate({egg.column * 100} {egg.row * 100})']"
    if tab.count(css(mark)) == 0 { return "_" }
    tab.texts(css("{mark} text")).join("") + ".".repeat(tab.count(css("{mark} .bare")))
  })
}

fn green_count(tab: BrowserTab) -> Int { tab.count(css("#verdict-board .green")) }

test "Nudge me is disabled without a red egg" {
  expect open_on(:square, "").is_disabled("Nudge me")
  expect open_on(:dozen, "AAAA-A.BB-ABBB").is_disabled("Nudge me")
  expect open_on(:dozen, "AAAB-A.BB-AACC").is_disabled("Nudge me")
}

test "Nudge me is disabled until the search ends, and during a stroke" {
  tab = open_tab("/")
  wait(110ms)
  expect drawn_verdicts(tab, :dozen) == "oooo-x???-????"
  expect tab.is_visible("Searching…") and tab.is_disabled("Nudge me")
  wait(1s)
  expect tab.is_enabled("Nudge me")
  point(tab, board, at(0, 0))
  tab.pointer_down()
  expect tab.is_disabled("Nudge me")
  tab.press("escape")
  expect tab.is_enabled("Nudge me")
}

test "looking, Another and No thanks change no cut, color, packing, history or save" {
  tab = open_searched()
  for label in ["Clear", "Undo"] { tab.click(label) }
  wait(1s)
  saved = all_saved(tab)
  packing = drawn_lids(tab, "#packing-board", :dozen)
  for label in ["Nudge me", "Another", "No thanks"] {
    tab.click(label)
    wait(1s)
    expect shows_nothing(tab) == (label == "No thanks")
    expect drawn_lids(tab, board, :dozen) == first_cut
    expect drawn_verdicts(tab, :dozen) == "oooo-xoox-oooo"
    expect drawn_lids(tab, "#packing-board", :dozen) == packing
    expect tab.is_disabled("Undo") and tab.is_enabled("Redo")
    expect all_saved(tab) == saved
  }
}

test "Another goes through the nudges in order, and then begins again" {
  tab = open_on(:fifteen, "AABCC-A.BCC-AABBC")
  expect green_count(tab) == 10
  ask(tab)
  offers = [
    "Give row 2, column 2 to A. Uncover row 3, column 4. Then 13 of 15 eggs can be left out.",
    "Give row 3, column 1 to B. Give row 3, column 2 to B. Then 12 of 15 eggs can be left out.",
    "Give row 1, column 1 to B. Give row 1, column 2 to B. Then 12 of 15 eggs can be left out.",
  ]

  marks = ["_____-_A___-___._", "_____-_____-BB___", "BB___-_____-_____"]
  for i in [0, 1, 2, 0] {
    expect said(tab) == ["Nudge {i + 1} of 3", offers[i]] and drawn_marks(tab, :fifteen) == marks[i]
    tab.click("Another")
  }
}

test "Another is disabled when there's only one nudge" {
  tab = open_on(:dozen, "AABB-AABB-AAB.")
  ask(tab)
  expect said(tab)[0] == "Nudge 1 of 1" and tab.is_disabled("Another")
}

test "asking twice gives one answer, and asking during an offer begins again" {
  tab = open_searched()
  tab.click("Nudge me")
  ask(tab)
  tab.click("Another")
  tab.click("Nudge me")
  expect said(tab) == [looking] and drawn_marks(tab, :dozen) == "____-____-____"
  wait(1s)
  expect said(tab) == first_offer
}

test "the page says when no change frees more" {
  (tray, spelling, green) =
    each((Tray.score, "AAAAA-BBACC-BBACC-AAA.C", 16), (Tray.dozen, "AAA.-AAAB-ABBB", 10))
  tab = open_on(tray, spelling)
  expect green_count(tab) == green
  tab.click("Nudge me")
  expect said(tab) == [looking]
  wait(1s)
  expect said(tab) == [no_nudge] and tab.count(css("#nudge button")) == 0
}

test "Stop, Clear and another tray each end a look with no answer" {
  set_time_limit(2m)
  tab = open_on(:flat, flat_cut)
  for (ending, way_back) in [("Stop", "Flat"), ("Clear", "Undo"), ("Crate", "Flat")] {
    tab.click("Nudge me")
    expect said(tab) == [looking]
    tab.click(ending)
    expect shows_nothing(tab)
    wait(10s)
    expect shows_nothing(tab)
    tab.click(way_back)
    wait(10s)
    expect shows_nothing(tab) and drawn_lids(tab, board, :flat) == flat_cut
  }
}

test "no look, offer or message outlasts a change of cut, tray or screen, or comes back" {
  set_time_limit(2m)
  (spelling, time) = each((first_cut, 0s), (first_cut, 1s), ("AAA.-AAAB-ABBB", 1s))
  tab = open_tab("/?lids=AAAA-A.BB-ABBB&tray=dozen")
  store_cut(tab, :dozen, spelling)
  tab.click("Cut your own lids")
  for way in ["tap", "stroke", "redo", "tray", "screen"] {
    wait(1s)
    tab.click("Nudge me")
    wait(time)
    expect not shows_nothing(tab)
    match way {
      "tap" => cut(tab, [at(0, 0)])
      "stroke" => {
        point(tab, board, at(1, 3))
        tab.pointer_down()
        point(tab, board, at(1, 0))
      }
      "redo" => tab.click("Redo")
      "tray" => tab.click("Square")
      else => tab.back()
    }

    expect shows_nothing(tab)
    match way {
      "stroke" => {
        tab.press("escape")
        tab.pointer_up()
      }
      "tray" => tab.click("Dozen")
      "screen" => tab.forward()
      else => tab.click("Undo")
    }

    wait(1s)
    expect shows_nothing(tab) and drawn_lids(tab, board, :dozen) == spelling
  }
}

test "an offer outlasts a stroke that changes nothing" {
  tab = open_searched()
  ask(tab)
  cut(tab, [at(0, 0), at(0, 1)])
  expect said(tab) == first_offer
}

test "another tab ends an offer by changing its tray, and by no other" {
  first = open_searched()
  ask(first)
  second = open_tab("/")
  second.click("Square")
  cut(second, [at(3, 0), at(3, 3)])
  expect said(first) == first_offer and drawn_marks(first, :dozen) == "__A_-____-____"
  second.click("Dozen")
  second.click("Clear")
  expect shows_nothing(first) and drawn_lids(first, board, :dozen) == "....-....-...."
}

test "Do it makes the nudge that's shown, as one step, and its win is recorded" {
  tab = open_searched()
  ask(tab)
  expect said(tab) == first_offer and record(tab, :dozen) == "12 eggs"
  tab.click("Another")
  expect said(tab)
    == ["Nudge 2 of 21", "Give row 3, column 1 to C. Then 12 of 12 eggs can be left out."]
  tab.click("Do it")
  expect shows_nothing(tab) and drawn_lids(tab, board, :dozen) == "AABB-A.BB-CCCC"
  wait(1s)
  expect record(tab, :dozen) == "Won with 3 lids"
  tab.click("Undo")
  wait(1s)
  expect drawn_lids(tab, board, :dozen) == first_cut
  expect shows_nothing(tab) and tab.is_disabled("Undo")
}

test "a nudge may turn green eggs red, and its cut outlasts a reload" {
  tab = open_on(:fifteen, "AABCC-A.BCC-AABBC")
  before = drawn_verdicts(tab, :fifteen)
  expect before[7] == 'o' and before[9] == 'o'
  ask(tab)
  for label in ["Another", "Another", "Another", "Do it"] { tab.click(label) }
  wait(1s)
  expect drawn_verdicts(tab, :fifteen) == "ooooo-oxoxo-ooooo"
  tab.reload()
  expect drawn_lids(tab, board, :fifteen) == "AABCC-AABCC-AAB.C"
}

test "two nudges take the Flat from two green eggs to a win, with no star" {
  set_time_limit(2m)
  tab = open_on(:flat, flat_cut)
  expect green_count(tab) == 2
  ask(tab)
  expect said(tab) == [
    "Nudge 1 of 118",
    "Give row 1, column 3 to A. Give row 5, column 4 to C. Then 26 of 30 eggs can be left out.",
  ]

  tab.click("Do it")
  wait(1s)
  expect green_count(tab) == 26
  ask(tab)
  expect said(tab) == [
    "Nudge 1 of 3",
    "Give row 3, column 2 to A. Give row 4, column 2 to A. Then 30 of 30 eggs can be left out.",
  ]

  tab.click("Do it")
  wait(1s)
  expect drawn_lids(tab, board, :flat) == "AAABBB-AAABBB-AACBD.-CACCDD-CCCCDD"
  expect record(tab, :flat) == "Won with 4 lids" and tab.count(css(".star")) == 0
}

test "a nudge that wins at par earns the star, even when nothing can be saved" {
  tab = open_on(:dozen, "AABB-AABB-AAB.")
  tab.set_storage_full(each(false, true))
  ask(tab)
  tab.click("Do it")
  wait(1s)
  expect drawn_lids(tab, board, :dozen) == "AAAA-AABB-AAB."
  expect tab.count(css("#record-dozen .star")) == 1
}

test "Do it gives way to a cut that this tab hasn't heard of yet" {
  tab = open_searched()
  ask(tab)
  store_cut(tab, :dozen, "....-AAAA-....", is_heard: false)
  tab.click("Do it")
  expect drawn_lids(tab, board, :dozen) == "....-AAAA-...."
  expect shows_nothing(tab) and tab.is_disabled("Undo")
  tab.reload()
  expect drawn_lids(tab, board, :dozen) == "....-AAAA-...."
}

test "Do it goes ahead after an unheard cut on another tray, and keeps that too" {
  tab = open_searched()
  ask(tab)
  store_cut(tab, :fifteen, "AAA..-.....-.....", is_heard: false)
  tab.click("Do it")
  tab.reload()
  expect drawn_lids(tab, board, :dozen) == "AAAB-A.BB-ACCC"
  tab.click("Fifteen")
  expect drawn_lids(tab, board, :fifteen) == "AAA..-.....-....."
}

test "a drag that begins on a mark goes to the lid under it" {
  tab = open_searched()
  ask(tab)
  tab.point_at(css(board), 232.0, -32.0)
  tab.pointer_down()
  point(tab, board, at(0, 1))
  tab.pointer_up()
  expect drawn_lids(tab, board, :dozen) == "ABBB-A.BB-ACCC" and shows_nothing(tab)
}

fn press_all(tab: BrowserTab, keys: Str) {
  for key in keys.words() { tab.press(key) }
}

test "a nudge can be stopped, refused and made by the keys, and the focus is never lost" {
  tab = open_searched()
  tab.press_in("Nudge me", "enter")
  press_all(tab, "tab")
  expect tab.is_focused("Stop")
  press_all(tab, "enter")
  expect shows_nothing(tab) and tab.is_focused("Nudge me")
  press_all(tab, "enter tab")
  wait(1s)
  expect said(tab) == first_offer and tab.is_focused("No thanks")
  press_all(tab, "space")
  expect shows_nothing(tab) and tab.is_focused("Nudge me")
  press_all(tab, "space")
  wait(1s)
  press_all(tab, "tab tab enter")
  expect said(tab)[0] == "Nudge 2 of 21" and tab.is_focused("Another")
  press_all(tab, "shift+tab enter")
  expect drawn_lids(tab, board, :dozen) == "AABB-A.BB-CCCC" and tab.is_focused(css("#nudge"))
  press_all(tab, "ctrl+z")
  expect drawn_lids(tab, board, :dozen) == first_cut
}

test "the focus stays by the board when its button goes, or is disabled" {
  tab = open_on(:dozen, "AAA.-AAAB-ABBB")
  tab.press_in("Nudge me", "enter")
  tab.press("tab")
  wait(1s)
  expect said(tab) == [no_nudge] and tab.is_focused(css("#nudge"))
  for label in ["Do it", "Another", "No thanks", "Nudge me"] {
    store_cut(tab, :dozen, first_cut)
    wait(1s)
    ask(tab)
    tab.focus(label)
    store_cut(tab, :dozen, "....-AAAA-....")
    wait(1s)
    expect shows_nothing(tab) and tab.is_focused(css("#nudge"))
  }
}

test "an answer doesn't take the focus from someone who has gone elsewhere" {
  tab = open_searched()
  tab.click("Nudge me")
  tab.press_in("Eggs to point at", "right")
  expect said(tab) == [looking]
  expect tab.texts(css("#packing-status")) == ["This leaves out the egg in row 1, column 2."]
  wait(1s)
  expect said(tab) == first_offer and tab.is_focused("Eggs to point at")
}

// The Crate's board is the tallest, and this cut's first nudge has three sentences.
fn open_crate(width: Int, height: Int, has_touch: Bool) -> BrowserTab {
  tab = open_sized(width, height, has_touch)
  load_cut(tab, :crate, "AAABB-AAABB-CC.BB-CCDDD-CCDDD")
  tab
}

test "the board keeps still as an offer comes and goes, and both fit in the window" {
  set_time_limit(2m)
  (width, height, has_touch) = each(
    (320, 568, true),
    (390, 664, true),
    (360, 640, false),
    (900, 650, true),
    (1280, 600, false),
  )
  tab = open_crate(width, height, has_touch)

  // "Nudge me" is only just in sight.
  button = tab.bounding_box("Nudge me")
  tab.scroll_by(css("h1"), 0.0, button.y + button.height - F64(height - 2))
  start = tab.bounding_box(css(board))
  tab.click("Nudge me")
  expect said(tab) == [looking] and tab.bounding_box(css(board)) == start
  wait(1s)
  offer = tab.bounding_box(css("#nudge"))
  expect tab.count(css("#nudge span")) == 3 and not tab.overflows_horizontally(css(".cutting"))
  expect 0.0 <= start.y and not offer.overlaps(start) and offer.y + offer.height <= F64(height)
  for label in ["Another", "No thanks"] {
    expect tab.bounding_box(css(board)) == start
    tab.click(label)
  }

  expect shows_nothing(tab) and tab.bounding_box(css(board)) == start
}

test "the board keeps still as an offer goes from a page that's scrolled to its end" {
  set_time_limit(2m)
  (width, height) = each((360, 1000), (1280, 600))
  tab = open_crate(width, height, false)
  ask(tab)
  tab.scroll_by(css("h1"), 0.0, 2000.0)
  still = css("{board}, #nudge-me")
  start = tab.bounding_boxes(still)
  tab.click(each("No thanks", "Do it"))
  expect shows_nothing(tab) and tab.bounding_boxes(still) == start
  wait(1s)
  expect tab.bounding_boxes(still) == start
}

const sideways_phones = [(568, 320), (667, 375), (740, 360), (844, 390)]

// Presses "Nudge me" with its middle this far down the window.
fn expect_offer_to_fit(tab: BrowserTab, height: Int, button_at: F64) {
  tab.hover("Nudge me")
  button = tab.bounding_box("Nudge me")
  tab.scroll_by("Nudge me", 0.0, button.y + button.height / 2.0 - button_at)
  start = tab.bounding_box(css(board))
  ask(tab)
  expect tab.bounding_box(css(board)) == start
  expect not tab.overflows_horizontally(css("html, .cutting, #nudge"))
  parts = tab.bounding_boxes(css("#nudge p, #nudge button"))
  expect parts.size == 5 and not parts.any(part => part.overlaps(start))
  for part in parts + [start] { expect 0.0 <= part.y and part.y + part.height <= F64(height) }
  eggs = tab.bounding_boxes(css("{board} .cup"))
  expect eggs[1].x - eggs[0].x >= 30.0
}

test "on a sideways phone, the board and an offer fit together" {
  set_time_limit(2m)
  (width, height) = each(sideways_phones)
  tab = open_sized(width, height, true)
  wait(1s)
  expect_offer_to_fit(tab, height, F64(height - 24))
  expect said(tab) == first_offer
  load_cut(tab, :flat, "AAAAAA-AAABBB-CC.BBB-CCCBBB-CCCCCB")
  expect_offer_to_fit(tab, height, F64(height - 24))
  expect said(tab) == [
    "Nudge 1 of 56",
    "Give row 5, column 4 to B. Give row 5, column 5 to B. Then 12 of 30 eggs can be left out.",
  ]
}

table near_miss(tray: Tray) -> Str {
  :dozen   => first_cut
  :fifteen => "AABCC-A.BCC-AABBC"
  :square  => "AAAA-BBBB-CCCC-CCC."
  :score   => "AAABB-AAABB-CC.BB-CCCCC"
  :crate   => "AAABB-AAABB-CC.BB-CCDDD-CCDDD"
  :flat    => flat_cut
}

test "any tray fits a sideways phone with an offer, if Nudge me is in the window's lower half" {
  set_time_limit(2m)
  (width, height) = each(sideways_phones[..] + [(568, 414), (915, 340), (932, 430)])
  tab = open_sized(width, height, width != 740)
  tab.set_frame_rate(4)
  for tray in Tray.all {
    store_cut(tab, tray, near_miss(tray))
    tab.click(tray.title)
    wait(1s)
    for button_at in [height - 20, height / 2] {
      expect_offer_to_fit(tab, height, F64(button_at))
      tab.click("No thanks")
    }
  }
}
