// Where an offer goes in windows of many sizes, and that nothing moves as it comes and goes.
import test_tabs { BrowserTab, css, wait }
import ./screen {
  ask, board, first_offer, load_cut, looking, near_miss, open_searched, open_sized, said,
  shows_nothing,
}
import ./stored { store_cut }
import ./tray { Tray }

with test_tabs

// The Crate's board is the tallest, and this cut's first nudge has three sentences.
fn open_crate(width: Int, height: Int, has_touch: Bool) -> BrowserTab {
  tab = open_sized(width, height, has_touch)
  load_cut(tab, :crate, near_miss(:crate))
  tab
}

test "the board keeps still as an offer comes and goes, and both fit in the window" {
  set_time_limit(2m)
  (width, height, has_touch) = each(
    (320, 568, true),
    (390, 664, true),
    (360, 640, false),
    (900, 650, true),
    (1280, 600, false),
  )
  tab = open_crate(width, height, has_touch)

  // "Nudge me" is only just in sight.
  button = tab.bounding_box("Nudge me")
  tab.scroll_by(css("h1"), 0.0, button.y + button.height - F64(height - 2))
  start = tab.bounding_box(css(board))
  tab.click("Nudge me")
  expect said(tab) == [looking] and tab.bounding_box(css(board)) == start
  wait(1s)
  offer = tab.bounding_box(css("#nudge"))
  expect tab.count(css("#nudge span")) == 3 and not tab.overflows_horizontally(css(".cutting"))
  expect 0.0 <= start.y and not offer.overlaps(start) and offer.y + offer.height <= F64(height)
  for label in ["Another", "No thanks"] {
    expect tab.bounding_box(css(board)) == start
    tab.click(label)
  }

  expect shows_nothing(tab) and tab.bounding_box(css(board)) == start
}

test "the board keeps still as an offer goes from a page that's scrolled to its end" {
  set_time_limit(2m)
  (width, height) = each((360, 1000), (1280, 600))
  tab = open_crate(width, height, false)
  ask(tab)
  tab.scroll_by(css("h1"), 0.0, 2000.0)
  still = css("{board}, #nudge-me")
  start = tab.bounding_boxes(still)
  tab.click(each("No thanks", "Do it"))
  expect shows_nothing(tab) and tab.bounding_boxes(still) == start
  wait(1s)
  expect tab.bounding_boxes(still) == start
}

const sideways_phones = [(568, 320), (667, 375), (740, 360), (844, 390)]

// Presses "Nudge me" with its middle this far down the window.
fn expect_offer_to_fit(tab: BrowserTab, height: Int, button_at: F64) {
  tab.hover("Nudge me")
  button = tab.bounding_box("Nudge me")
  tab.scroll_by("Nudge me", 0.0, button.y + button.height / 2.0 - button_at)
  start = tab.bounding_box(css(board))
  ask(tab)
  expect tab.bounding_box(css(board)) == start
  expect not tab.overflows_horizontally(css("html, .cutting, #nudge"))
  parts = tab.bounding_boxes(css("#nudge p, #nudge button"))
  expect parts.size == 5 and not parts.any(part => part.overlaps(start))
  for part in parts + [start] { expect 0.0 <= part.y and part.y + part.height <= F64(height) }
  eggs = tab.bounding_boxes(css("{board} .cup"))
  expect eggs[1].x - eggs[0].x >= 30.0
}

test "on a sideways phone, the board and an offer fit together" {
  set_time_limit(2m)
  (width, height) = each(sideways_phones)
  tab = open_sized(width, height, true)
  wait(1s)
  expect_offer_to_fit(tab, height, F64(height - 24))
  expect said(tab) == first_offer
  load_cut(tab, :flat, "AAAAAA-AAABBB-CC.BBB-CCCBBB-CCCCCB")
  expect_offer_to_fit(tab, height, F64(height - 24))
  expect said(tab) == [
    "Nudge 1 of 56",
    "Give row 5, column 4 to B. Give row 5, column 5 to B. Then 12 of 30 eggs can be left out.",
  ]
}

test "any tray fits a sideways phone with an offer, if Nudge me is in the window's lower half" {
  set_time_limit(2m)
  (width, height) = each(sideways_phones[..] + [(568, 414), (915, 340), (932, 430)])
  tab = open_sized(width, height, width != 740)
  tab.set_frame_rate(4)
  for tray in Tray.all {
    store_cut(tab, tray, near_miss(tray))
    tab.click(tray.title)
    wait(1s)
    for button_at in [height - 20, height / 2] {
      expect_offer_to_fit(tab, height, F64(button_at))
      tab.click("No thanks")
    }
  }
}

test "nothing slides as a choice ends an offer, and no offer pushes Clear under the pointer" {
  set_time_limit(2m)
  tab = open_searched()
  tab.resize(each(320, 768, 1280), 900)
  pressed = tab.bounding_box("Nudge me")
  ask(tab)
  expect not ["Do it", "Undo", "Redo", "Clear"].any(
    label => tab.bounding_box(label).overlaps(pressed)
  )
  still = css("{board}, #keep, #nudge-me")
  start = tab.bounding_boxes(still)
  tab.type("Keep", "A")
  expect shows_nothing(tab) and tab.bounding_boxes(still) == start
}

// Only a stroke holds the screen's height, so each part below the board has to hold its own.
test "the page gets no shorter as a button ends an offer, or as the search that follows ends" {
  set_time_limit(2m)
  tab = open_crate(each(320, 360, 1280), 1000, false)
  page = css("html")

  // The first press wins the Crate, so the others start with "Back to your best" on the page.
  for label in ["Do it", "Do it", "Back to your best", "Redo", "Clear"] {
    ask(tab)
    with_offer = tab.bounding_box(page).height
    tab.click(label)
    expect shows_nothing(tab) and tab.bounding_box(page).height >= with_offer
    wait(1s)
    expect tab.is_visible("Play or print it") == (label != "Clear")
    expect tab.bounding_box(page).height >= with_offer
    tab.click("Undo")
    wait(1s)
  }
}
