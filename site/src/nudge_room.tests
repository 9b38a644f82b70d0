// The room that an offer took on another tray, or in a narrower window, never moves the board.
import test_tabs { BrowserTab, css, wait }
import ./grid { Cell }
import ./helpers { at }
import ./screen {
  ask, board, cut, drawn_cut, first_offer, load_cut, near_miss, open_sized, point, said,
  shows_nothing,
}
import ./stored { store_cut }
import ./tray { Tray }

with test_tabs

fn come_from_flat(width: Int, height: Int) -> BrowserTab {
  tab = open_sized(width, height, false)
  store_cut(tab, :flat, "AAAAAA-AAABBB-CC.BBB-CCCBBB-CCCCCB")
  tab.click("Flat")
  wait(1s)
  ask(tab)
  expect said(tab)[0] == "Nudge 1 of 56"
  tab.click("Dozen")
  wait(1s)
  tab
}

fn get_first_offer(tab: BrowserTab) {
  ask(tab)
  expect said(tab) == first_offer
}

// Returns how far down the window the board then is.
fn scroll_to_end(tab: BrowserTab) -> F64 {
  tab.scroll_by(css("h1"), 0.0, 2000.0)
  expect tab.bounding_box(css(".screen")).y < 0.0
  board_top(tab)
}

fn board_top(tab: BrowserTab) -> F64 { tab.bounding_box(css(board)).y }

// Makes a stroke on the Dozen, and waits for the search. The board has to stay at `top` throughout.
fn expect_still_stroke(tab: BrowserTab, top: F64, cells: [Cell], outcome: Str) {
  for i, cell in cells {
    point(tab, board, cell)
    if i == 0 { tab.pointer_down() }
    expect board_top(tab) == top
  }

  tab.pointer_up()
  expect board_top(tab) == top
  expect shows_nothing(tab) and drawn_cut(tab, :dozen) == outcome
  wait(1s)
  expect board_top(tab) == top
}

fn expect_two_still_taps(tab: BrowserTab) {
  top = scroll_to_end(tab)
  expect_still_stroke(tab, top, [at(0, 0)], ".DBB-A.BB-ACCC")
  expect_still_stroke(tab, top, [at(2, 3)], ".DBB-A.BB-ACC.")
}

test "after an offer on the Flat, taps that end one on the Dozen don't move the board" {
  set_time_limit(2m)
  (width, height) = each((1280, 800), (1024, 700))
  tab = come_from_flat(width, height)
  get_first_offer(tab)
  expect_two_still_taps(tab)
}

test "after an offer on the Flat, a tap with no offer on the Dozen doesn't move the board" {
  set_time_limit(2m)
  tab = come_from_flat(1280, 800)
  expect_still_stroke(tab, scroll_to_end(tab), [at(0, 0)], ".DBB-A.BB-ACCC")
}

test "after an offer on the Flat, a drag that wins the Dozen doesn't move the board" {
  set_time_limit(2m)
  tab = come_from_flat(1280, 800)
  get_first_offer(tab)
  expect_still_stroke(tab, scroll_to_end(tab), [at(2, 1), at(2, 0)], "AABB-A.BB-CCCC")
  expect tab.is_visible("Always one egg over!")
}

test "after an offer on the Flat, a tap that follows No thanks or Do it doesn't move the board" {
  set_time_limit(2m)
  (label, answered, tapped) = each(
    ("No thanks", "AABB-A.BB-ACCC", ".DBB-A.BB-ACCC"),
    ("Do it", "AAAB-A.BB-ACCC", ".AAB-D.BB-DCCC"),
  )
  tab = come_from_flat(1280, 800)
  get_first_offer(tab)
  top = scroll_to_end(tab)
  tab.click(label)
  expect board_top(tab) == top and drawn_cut(tab, :dozen) == answered
  wait(1s)
  expect_still_stroke(tab, top, [at(0, 0)], tapped)
}

test "with no other tray opened, taps that end an offer don't move the board" {
  set_time_limit(2m)
  tab = open_sized(1280, 800, false)
  wait(1s)
  get_first_offer(tab)
  expect_two_still_taps(tab)
}

test "after an offer in a window that's then widened, a tap doesn't move the board" {
  set_time_limit(2m)
  tab = open_sized(each(800, 360), 800, false)
  wait(1s)
  get_first_offer(tab)
  if each(false, true) { tab.click("No thanks") }
  tab.resize(1280, 800)

  // This is past the last panel, but leaves the board in sight, or the test's pointer would scroll.
  tab.scroll_by(css("h1"), 0.0, 200.0)
  expect_still_stroke(tab, board_top(tab), [at(0, 0)], ".DBB-A.BB-ACCC")
}

// How far a nudge has got when its tray is left.
type Stage = looking | offered | refused | taken | cut_over

fn nudge_until(tab: BrowserTab, stage: Stage) {
  tab.click("Nudge me")
  if stage != :looking { wait(1s) }
  expect not shows_nothing(tab)
  if stage == :refused { tab.click("No thanks") }
  if stage == :taken { tab.click("Do it") }
  if stage == :cut_over { cut(tab, [at(0, 0)]) }
}

// The board's top and the page's height. Two pages that are always as high as each other slide
// alike, so this speaks for every way that they could be scrolled.
fn layout(tab: BrowserTab) -> (F64, F64) { (board_top(tab), tab.bounding_box(css("html")).height) }

// Gets an offer on the open tray, and ends it with a stroke. Returns the layout after each step.
fn layouts_in_play(tab: BrowserTab, cells: [Cell]) -> List<(F64, F64)> {
  tab.scroll_by(css("h1"), 0.0, 2000.0)
  var layouts: List<(F64, F64)> = [layout(tab)]
  ask(tab)
  tab.scroll_by(css("h1"), 0.0, 2000.0)
  layouts.push(layout(tab))
  for i, cell in cells {
    point(tab, board, cell)
    if i == 0 { tab.pointer_down() }
    layouts.push(layout(tab))
  }

  tab.pointer_up()
  expect shows_nothing(tab)
  layouts + [layout(tab)]
}

// Each window goes its own number of trays on, so between them they try every pair in both orders.
test "a tray that's opened after a nudge on any other is laid out as on a fresh page" {
  set_time_limit(2m)
  (trays_on, width, height, has_touch) = each(
    (1, 1280, 800, false),
    (2, 1024, 600, false),
    (3, 412, 1200, true),
    (4, 320, 568, true),
    (5, 667, 375, true),
  )
  i = each(0..Tray.all.size)
  (earlier, opened) = (Tray.all[i], Tray.all[(i + trays_on) % Tray.all.size])
  stroke: List<Cell> = if i % 2 == 0 { [at(0, 0)] } else { [at(0, 0), at(2, 0), at(2, 3)] }
  tab = open_sized(width, height, has_touch)
  tab.set_frame_rate(4)
  load_cut(tab, opened, near_miss(opened))
  fresh = layouts_in_play(tab, stroke)
  tab.click("Undo")

  store_cut(tab, earlier, near_miss(earlier))
  tab.click(earlier.title)
  wait(1s)
  nudge_until(tab, Stage.all[(i + trays_on) % Stage.all.size])
  tab.click(opened.title)
  wait(1s)
  expect layouts_in_play(tab, stroke) == fresh
}
