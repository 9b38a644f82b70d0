import test_tabs { BrowserTab, css, open_tab, wait }
import ./helpers { at }
import ./screen { drawn_cells, egg_at, open_searched, open_sized }
import ./stored { store_cut }

with test_tabs

test "hints come one lid at a time, and don't follow to another tray" {
  tab = open_searched()
  tab.click("Show a winning lid")
  expect tab.count(css(".hints .lid")) == 1
  expect Set.of(drawn_cells(tab, ".hints", "B"))
    == Set.of([at(0, 1), at(0, 2), at(1, 0), at(1, 1), at(1, 2)])
  tab.click("Show another")
  expect tab.count(css(".hints .lid")) == 2 and tab.is_visible("Hide hints")
  tab.click("Flat")
  expect tab.count(css(".hints .lid")) == 0
}

test "a screen reader names each hint that shows, the smallest first, and no other" {
  tab = open_tab("/")
  tab.click("Score")
  names: List<Text> = ["Lid B, over 5 eggs", "Lid A, over 6 eggs", "Lid C, over 8 eggs"]
  for i, label in ["Show a winning lid", "Show another", "Show another"] {
    expect tab.count(css(".hints [aria-hidden='true']")) == 3 - i
    tab.click(label)
    expect tab.count(css(".hints [role='img']")) == i + 1
  }

  expect [1, 2, 3].map(place => tab.name_of(css(".hints > :nth-child({place})"))) == names
}

const hint_labels = ["Show a winning lid", "Show another", "Hide hints"]

// Goes round the hints at the end of the page, where any change of height would move the button.
fn expect_still_hint_button(tab: BrowserTab, tray: Tray) {
  tab.scroll_by(css("#packing-title"), 0.0, 3000.0)
  start = tab.bounding_box(hint_labels[0])
  labels = [hint_labels[0]] + List.filled(tray.par - 1, hint_labels[1]) + [hint_labels[2]]
  for label in labels {
    expect tab.bounding_box(label) == start
    tab.click(label)

    // Any search that was under way ends between two taps.
    wait(1s)
  }

  expect tab.bounding_box(hint_labels[0]) == start
  expect not tab.overflows_horizontally(css("html, .result"))
}

test "the hint button keeps its place and size, on any tray, in any window, won or not" {
  set_time_limit(2m)
  (width, height, has_touch) = each(
    (320, 568, true),
    (412, 915, true),
    (667, 375, true),
    (900, 650, false),
    (1280, 900, false),
  )
  tab = open_sized(width, height, has_touch)
  tab.set_frame_rate(4)
  for tray in Tray.all {
    // The search finds the tray's first win, and then there's a best to go back to.
    store_cut(tab, tray, par_cut(tray))
    if tray != :dozen { tab.click(tray.title) }
    expect tab.is_visible("Searching…")
    expect_still_hint_button(tab, tray)
    expect tab.is_visible("Play or print it")
    tab.click("Clear")
    expect tab.is_visible("Back to your best")
    expect_still_hint_button(tab, tray)
  }
}

test "the hint button keeps still as a search ends with red eggs" {
  set_time_limit(2m)
  tab = open_tab("/")
  tab.resize(each(320, 412, 900), 568)
  store_cut(tab, :dozen, ".AAA-AAAA-AAAA")
  tab.click(css("#verdict-board {egg_at(at(1, 1))}"))
  expect tab.is_visible("Searching…")
  expect_still_hint_button(tab, :dozen)
  expect tab.is_visible("No way to pack")
}
