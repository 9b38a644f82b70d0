import test_tabs { BrowserTab, css, open_tab, wait }
import ./helpers { at }
import ./screen { board, cut, drawn_lids, first_cut, point }

with test_tabs

fn drawn(tab: BrowserTab) -> Text { drawn_lids(tab, board, :dozen) }

fn status(tab: BrowserTab) -> Text { tab.texts(css("#cutting-status"))[0] }

fn open_cleared() -> BrowserTab {
  tab = open_tab("/")
  tab.click("Clear")
  tab
}

test "the page opens on a tray that's already cut" {
  tab = open_tab("/")
  expect drawn(tab) == first_cut
  expect status(tab) == "3 lids over 4 + 4 + 3 eggs, and one egg over."
}

test "the board says what's missing at each stage of cutting" {
  tab = open_cleared()
  expect status(tab) == "Drag across 3 or more eggs to cut your first lid."
  cut(tab, [at(0, 0), at(0, 3)])
  expect status(tab) == "Cover 7 more eggs, so that just one is bare."
  cut(tab, [at(1, 0), at(1, 1)])
  expect status(tab) == "Piece B is too small: it covers 2 eggs, and a lid needs 3."
  expect tab.texts(css("{board} .scrap text")) == ["B"]
  cut(tab, [at(1, 1), at(1, 3), at(2, 3), at(2, 0)])
  expect status(tab) == "One egg has to stay bare. Tap any egg to uncover it."
  cut(tab, [at(2, 0)])
  expect drawn(tab) == "AAAA-BBBB-.BBB"
  expect status(tab) == "2 lids over 4 + 7 eggs, and one egg over."
}

test "a stroke that leaves the tray can't jump to an egg that isn't beside its lid" {
  tab = open_cleared()
  cut(tab, [at(0, 0), at(-1, 0), at(-1, 3), at(0, 3)])
  expect drawn(tab) == "A...-....-...."
}

test "a whole stroke is one step to undo, and one that changes nothing is no step" {
  tab = open_tab("/")
  cut(tab, [at(0, 0), at(0, 1)])
  expect tab.is_disabled("Undo")
  cut(tab, [at(0, 1), at(0, 2), at(0, 3)])
  tab.click("Undo")
  expect drawn(tab) == first_cut and tab.is_disabled("Undo")
  tab.press("ctrl+shift+z")
  expect drawn(tab) == "AAAA-A.BB-ACCC" and tab.is_disabled("Redo")
  tab.press("ctrl+z")
  expect drawn(tab) == first_cut
}

test "Escape takes back a stroke that's under way" {
  tab = open_tab("/")
  point(tab, board, at(0, 1))
  tab.pointer_down()
  point(tab, board, at(0, 2))
  expect drawn(tab) == "AAAB-A.BB-ACCC"
  tab.press("escape")
  point(tab, board, at(0, 3))
  tab.pointer_up()
  expect drawn(tab) == first_cut
}

test "an Undo during a stroke drops the stroke, and takes back the step before it" {
  tab = open_tab("/")
  cut(tab, [at(0, 1), at(0, 2)])
  point(tab, board, at(2, 1))
  tab.pointer_down()
  point(tab, board, at(2, 0))
  expect drawn(tab) == "AAAB-A.BB-CCCC"
  tab.press("ctrl+z")
  point(tab, board, at(1, 0))
  tab.pointer_up()
  expect drawn(tab) == first_cut and tab.is_disabled("Undo")
  tab.click("Redo")
  expect drawn(tab) == "AAAB-A.BB-ACCC" and tab.is_disabled("Redo")
}

test "a second finger is ignored, and an interrupted touch changes nothing" {
  tab = open_tab("/")
  tab.finger_down(css(board), 100.0, 0.0)
  tab.finger_down(css(board), 300.0, 200.0, finger: 2)
  tab.finger_move(css(board), 300.0, 100.0, finger: 2)
  tab.finger_up(finger: 2)
  tab.finger_move(css(board), 200.0, 0.0)
  expect drawn(tab) == "AAAB-A.BB-ACCC"
  tab.cancel_touch()
  expect drawn(tab) == first_cut
}

test "lids can be cut with the keys alone" {
  tab = open_cleared()
  tab.focus("Cutting board")
  for key in ["up", "shift+right", "shift+down", "right", "right", "right", "space"] {
    tab.press(key)
  }

  expect drawn(tab) == "AA..-.A.B-...."
}

test "a stroke is dropped if the screen is left while it's under way" {
  tab = open_tab("/?lids=AAAA-A.BB-ABBB&tray=dozen")
  tab.click("Cut your own lids")
  point(tab, board, at(0, 1))
  tab.pointer_down()
  point(tab, board, at(0, 2))
  tab.back()
  tab.pointer_up()
  tab.forward()
  expect drawn(tab) == first_cut
  cut(tab, [at(0, 0)])
  expect drawn(tab) == ".DBB-A.BB-ACCC"
}

test "on a phone that's scrolled to the end, the board stays under the finger" {
  tab = open_tab("/")

  // This shows the whole board, or the test's finger would scroll to it. finger.mjs has less room.
  tab.resize(412, 1020)
  wait(1s)
  tab.scroll_by(css("h1"), 0.0, 2000.0)
  start = tab.bounding_box(css(board))
  expect tab.bounding_box(css("h1")).y < 0.0 <= start.y
  tab.finger_down(css(board), 0.0, 200.0)
  expect tab.bounding_box(css(board)) == start
  tab.finger_move(css(board), 100.0, 200.0)
  expect tab.bounding_box(css(board)) == start
}
