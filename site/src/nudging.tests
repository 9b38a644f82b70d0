// When a look, an offer or a message ends. keep_list.tests has how long the choice of lid lasts.
import test_tabs { css, open_tab, wait }
import ./helpers { at }
import ./screen {
  ask, board, chosen, cut, drawn_cut, drawn_lids, drawn_marks, egg_at, first_cut, first_offer,
  flat_cut, looking, open_on, open_searched, open_sized, point, said, shows_nothing,
}
import ./stored { store_cut }

with test_tabs

test "Stop, Clear and another tray each end a look with no answer" {
  set_time_limit(2m)
  tab = open_on(:flat, flat_cut)
  for (ending, way_back) in [("Stop", "Flat"), ("Clear", "Undo"), ("Crate", "Flat")] {
    tab.click("Nudge me")
    expect said(tab) == [looking]
    tab.click(ending)
    expect shows_nothing(tab)
    wait(10s)
    expect shows_nothing(tab)
    tab.click(way_back)
    wait(10s)
    expect shows_nothing(tab) and drawn_lids(tab, board, :flat) == flat_cut
  }
}

test "no look, offer or message outlasts a change of cut, tray or screen, or comes back" {
  set_time_limit(2m)
  (spelling, time) = each((first_cut, 0s), (first_cut, 1s), ("AAA.-AAAB-ABBB", 1s))
  tab = open_tab("/?lids=AAAA-A.BB-ABBB&tray=dozen")
  store_cut(tab, :dozen, spelling)
  tab.click("Cut your own lids")
  for way in ["tap", "stroke", "redo", "tray", "screen"] {
    wait(1s)
    tab.click("Nudge me")
    wait(time)
    expect not shows_nothing(tab)
    match way {
      "tap" => cut(tab, [at(0, 0)])
      "stroke" => {
        point(tab, board, at(1, 3))
        tab.pointer_down()
        point(tab, board, at(1, 0))
      }
      "redo" => tab.click("Redo")
      "tray" => tab.click("Square")
      else => tab.back()
    }

    expect shows_nothing(tab)
    match way {
      "stroke" => {
        tab.press("escape")
        tab.pointer_up()
      }
      "tray" => tab.click("Dozen")
      "screen" => tab.forward()
      else => tab.click("Undo")
    }

    wait(1s)
    expect shows_nothing(tab) and drawn_lids(tab, board, :dozen) == spelling
  }
}

test "an offer outlasts a stroke that changes nothing" {
  tab = open_searched()
  ask(tab)
  cut(tab, [at(0, 0), at(0, 1)])
  expect said(tab) == first_offer
}

test "an offer and the kept lid outlast a hint, pointing at an egg, and turning the phone" {
  set_time_limit(2m)
  tab = open_sized(375, 667, true)
  wait(1s)
  tab.type("Keep", "A")
  ask(tab)
  for label in ["Another", "Show a winning lid"] { tab.tap(label) }
  tab.tap(css("#verdict-board {egg_at(at(1, 0))}"))
  expect tab.is_visible("No way to pack")
  tab.resize(667, 375)
  expect said(tab)[0] == "Nudge 2 of 7" and chosen(tab) == "A"
  tab.tap("Do it")
  expect drawn_cut(tab, :dozen) == "AA.B-ACBB-ACCC" and tab.count(css(".hints .lid")) == 1
}

test "another tab ends an offer by changing its tray, and by no other" {
  first = open_searched()
  ask(first)
  second = open_tab("/")
  second.click("Square")
  cut(second, [at(3, 0), at(3, 3)])
  expect said(first) == first_offer and drawn_marks(first, :dozen) == "__A_-____-____"
  second.click("Dozen")
  second.click("Clear")
  expect shows_nothing(first) and drawn_lids(first, board, :dozen) == "....-....-...."
}

test "Do it gives way to a cut that this tab hasn't heard of yet" {
  tab = open_searched()
  ask(tab)
  store_cut(tab, :dozen, "....-AAAA-....", is_heard: false)
  tab.click("Do it")
  expect drawn_lids(tab, board, :dozen) == "....-AAAA-...."
  expect shows_nothing(tab) and tab.is_disabled("Undo")
  tab.reload()
  expect drawn_lids(tab, board, :dozen) == "....-AAAA-...."
}

test "Do it goes ahead after an unheard cut on another tray, which is still saved" {
  tab = open_searched()
  ask(tab)
  store_cut(tab, :fifteen, "AAA..-.....-.....", is_heard: false)
  tab.click("Do it")
  tab.reload()
  expect drawn_lids(tab, board, :dozen) == "AAAB-A.BB-ACCC"
  tab.click("Fifteen")
  expect drawn_lids(tab, board, :fifteen) == "AAA..-.....-....."
}
