import test_tabs { BrowserTab, css, open_blank_tab, open_tab, wait }
import ./grid { Cell }
import ./helpers { at }
import ./screen { board, drawn_cells, egg_at, first_cut, flat_cut, load_cut, open_sized, point }
import ./tray { Tray }

with test_tabs

const flat_puzzle = "/?lids=ABBCCC-ABBCCC-AB.CCC-ACCCCC-ACCCCC&tray=flat"

test "every screen fits a phone" {
  tab = open_sized(360, 740, false)
  tab.click("Flat")
  for label in ["Show a winning lid", "Show another", "Show another"] { tab.click(label) }
  expect not tab.overflows_horizontally(css("html"))
  tab.visit(flat_puzzle)
  expect not tab.overflows_horizontally(css("html"))
  tab.click("On paper")
  expect not tab.overflows_horizontally(css("html"))
}

fn expect_panels_to_hold_their_parts(tab: BrowserTab) {
  expect not tab.overflows_horizontally(css("html, .panel, .panel button"))
  for number in 1..=3 {
    selector = ".panel:nth-child({number})"
    panel = tab.bounding_box(css(selector))
    parts = tab.bounding_boxes(
      css("{selector} :is(h2, .picture, [role='status'], .stamp, li, button, label, select)")
    )
    expect parts.size >= 4
    for part in parts {
      expect panel.x <= part.x and part.x + part.width <= panel.x + panel.width
      expect panel.y <= part.y and part.y + part.height <= panel.y + panel.height
    }
  }
}

test "on a narrow phone, each picture, caption and button lies inside its own panel" {
  set_time_limit(2m)
  (tray, spelling, bare) = each((Tray.dozen, first_cut, at(1, 1)), (Tray.flat, flat_cut, at(2, 5)))
  tab = open_sized(320, 640, each(false, true))
  load_cut(tab, tray, spelling)
  for width in [320, 360] {
    tab.resize(width, 640)
    tab.click(css("#verdict-board {egg_at(at(1, 0))}"))
    expect tab.is_visible("No way to pack")
    expect_panels_to_hold_their_parts(tab)
    tab.click(css("#verdict-board {egg_at(bare)}"))
    tab.click("Nudge me")
    wait(1s)
    expect tab.is_visible("Do it") and tab.is_visible(css("#packing-board .lid"))
    expect_panels_to_hold_their_parts(tab)
    tab.click("No thanks")
  }
}

test "random use breaks neither screen" {
  set_time_limit(2m)
  for address in ["/", flat_puzzle] { open_tab(address).run_random_steps(40) }
}

// Each is tall enough to show a whole board, since a test's pointer would scroll to one that isn't.
const windows = [
  (320, 980), (360, 980), (412, 980), (480, 980), (768, 1020), (900, 650), (1280, 600),
]

const sideways_windows = [(568, 320), (844, 390)]

// Scrolls to the end of the page and drags slowly, expecting the board to keep still.
fn drag_on_still_board(tab: BrowserTab, picture: Str, cells: [Cell]) {
  wait(500ms)
  tab.scroll_by(css("h1"), 0.0, 2000.0)
  point(tab, picture, cells[0])
  start = tab.bounding_box(css(picture))
  tab.pointer_down()
  for cell in cells[1..] {
    point(tab, picture, cell)
    expect tab.bounding_box(css(picture)) == start
    wait(500ms)
    expect tab.bounding_box(css(picture)) == start
  }

  tab.pointer_up()
}

test "the cutting board keeps still during a stroke, in any window" {
  set_time_limit(2m)
  tab = open_tab("/")
  for (width, height) in windows[..] + sideways_windows {
    tab.resize(width, height)

    // From a near miss to a win, and then to no bare egg, and to a scrap.
    drag_on_still_board(tab, board, [at(2, 1), at(2, 0)])
    expect tab.is_visible("Play or print it")
    drag_on_still_board(tab, board, [at(2, 1), at(1, 1), at(0, 1)])
    for _ in 0..2 { tab.click("Undo") }
  }
}

test "the play table keeps still while a lid is dragged onto the tray, in any window" {
  set_time_limit(2m)
  tab = open_tab(flat_puzzle)
  for (width, height) in windows {
    tab.resize(width, height)
    tab.click("Reset")

    // The table's corner is one row above the tray, and two columns to its left.
    cells = [drawn_cells(tab, "#play-table", "A")[0], at(0, 4), at(2, 4)]
    drag_on_still_board(tab, "#play-table", cells.map(cell => cell.plus(at(1, 2))))
    expect tab.is_visible("The starred egg has to stay bare.")
  }
}

test "no list of keys covers a picture, in any window" {
  set_time_limit(2m)
  tab = open_blank_tab()
  for address in ["/", flat_puzzle] {
    tab.visit(address)
    for (width, height) in windows[..] + sideways_windows {
      tab.resize(width, height)
      lists = tab.bounding_boxes(css(".keys"))
      expect lists.size == tab.count(css("[role='application']"))
      for box in tab.bounding_boxes(css(".picture")) {
        expect not lists.any(list => list.overlaps(box))
      }
    }
  }
}

test "the Today button fits, and moves neither the arrows nor the table, in any window" {
  set_time_limit(2m)
  tab = open_tab(flat_puzzle)
  still = css(".days .icon, #play-table")
  for (width, height) in windows {
    tab.resize(width, height)
    start = tab.bounding_boxes(still)
    tab.click("Day before")
    expect tab.bounding_boxes(still) == start
    expect not tab.overflows_horizontally(css("html, .days, .days > *"))
    tab.click("Today")
  }
}

test "the page's own file name shows the cutting board, or the puzzle in its link" {
  tab = open_tab("/index.html")
  expect tab.is_visible("Cutting board")
  tab.visit("/index.html?lids=AAAA-BBCC-BBC.&tray=dozen")
  expect tab.is_visible(css("#play-table {egg_at(at(2, 2))} .badge-star"))
}

test "/index.html shows whatever / does, for any query" {
  set_time_limit(2m)
  tab = open_blank_tab()
  for lids in ["", "lids=", "lids=AAAA-A.BB-ABBB", "lids=AABB-A.BB-ACCC"] {
    for rest in ["", "&tray=dozen", "&tray=gross", "&tray=dozen&from=mail#top"] {
      shown = ["/", "/index.html"].map(path => {
        tab.visit("{path}?{lids}{rest}")
        tab.texts(css("body"))
      })

      expect shown[1] == shown[0]
    }
  }
}
