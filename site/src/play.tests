import random
import test_tabs { BrowserTab, css, open_blank_tab, open_tab, wait }
import ./grid { Cell }
import ./helpers { at }
import ./screen { drag_through, drawn_cells, drawn_lids, egg_at, point }
import ./tray { Tray }

with test_tabs

// Lid A is a line, B is a square and C is a corner. Today's egg is in row 3, column 3.
const link = "/?lids=AAAA-BBCC-BBC.&tray=dozen"
const table = "#play-table"

// On a wide screen the table's corner is one row above the tray, and two columns to its left.
fn drag(tab: BrowserTab, cells: [Cell]) {
  drag_through(tab, table, cells.map(cell => cell.plus(at(1, 2))))
}

fn drawn(tab: BrowserTab) -> Text { drawn_lids(tab, table, :dozen) }

fn status(tab: BrowserTab) -> Text { tab.texts(css("#play-status"))[0] }

fn first_cell(tab: BrowserTab, letter: Str) -> Cell { drawn_cells(tab, table, letter)[0] }

fn is_drawn_packed(tab: BrowserTab) -> Bool { tab.count(css(".play-table.packed")) == 1 }

test "only today's egg has a star, and it looks packed only while it is" {
  tab = open_tab(link)
  expect tab.count(css(".badge-star")) == 1 and tab.count(css(".wanted .badge-star")) == 1
  expect not is_drawn_packed(tab)
  tab.click("Show me how")
  expect is_drawn_packed(tab)
  tab.click("Day after")
  expect not is_drawn_packed(tab)
  tab.click("Day before")
  tab.press_in(css(table), "up")
  expect status(tab) == "Some lids overlap." and not is_drawn_packed(tab)
}

test "today's egg is packed by dragging and tapping" {
  tab = open_tab(link)
  expect tab.is_visible(css("{table} {egg_at(at(2, 2))}.wanted")) and tab.count(css(".wanted")) == 1
  expect status(tab).starts_with("Cover every egg but the starred one.")
  drag(tab, [first_cell(tab, "A"), at(0, 0)])
  expect status(tab) == "7 eggs still to cover."
  drag(tab, [first_cell(tab, "B"), at(0, 0)])
  expect status(tab) == "Some lids overlap."
  drag(tab, [at(0, 0), at(1, 0)])
  drag(tab, [first_cell(tab, "C"), at(1, 2)])
  expect status(tab) == "The starred egg has to stay bare."
  drag(tab, [at(1, 2), at(1, 3)])
  drag(tab, [at(1, 3)])
  expect drawn(tab) == "AAAA-BBCC-BB.C"
  expect status(tab) == "Packed, with just the right egg over!"
}

test "a drag that comes back to where it began isn't a tap" {
  tab = open_tab(link)
  drag(tab, [first_cell(tab, "A"), at(0, 0)])
  drag(tab, [at(0, 0), at(0, -2), at(0, 0)])
  expect drawn(tab) == "AAAA-....-...."
}

test "a touch that's interrupted puts the lid back" {
  tab = open_tab(link)
  start = first_cell(tab, "A")
  tab.finger_down(css(table), F64(start.column + 2) * 100.0, F64(start.row + 1) * 100.0)
  tab.finger_move(css(table), 200.0, 100.0)
  expect drawn(tab) == "AAAA-....-...."
  tab.cancel_touch()
  expect first_cell(tab, "A") == start
}

test "the keys and the buttons move the lid in hand" {
  tab = open_tab(link)
  drag(tab, [first_cell(tab, "C"), at(0, 1)])
  tab.click("Flip")
  expect drawn(tab) == "CC..-.C..-...."
  tab.click("Turn")
  expect drawn(tab) == "CC..-....-...."
  tab.focus(css(table))
  for key in ["down", "right", "r", "f"] { tab.press(key) }
  expect drawn(tab) == "..C.-.CC.-...."
  start = first_cell(tab, "A")
  for key in ["n", "down"] { tab.press(key) }
  expect first_cell(tab, "A") == start.plus(at(1, 0))
}

test "the next day has another egg, for which yesterday's packing won't do" {
  tab = open_tab(link)
  tab.click("Show me how")
  expect drawn(tab).find('.') == 12 and status(tab) == "Packed, with just the right egg over!"
  tab.click("Day after")
  expect tab.is_visible("The egg for Mar 2") and status(tab) == "The starred egg has to stay bare."
  tab.click("Show me how")
  expect drawn(tab).find('.') == 6
  tab.click("Reset")
  expect drawn(tab) == "....-....-...."
}

test "viewing the sheet doesn't disturb the lids" {
  tab = open_tab(link)
  drag(tab, [first_cell(tab, "A"), at(0, 0)])
  tab.click("On paper")
  tab.click("On screen")
  expect drawn(tab) == "AAAA-....-...."
}

test "the day before has the egg that was seven earlier" {
  tab = open_tab(link)
  tab.click("Day before")
  expect tab.is_visible("The egg for Feb 28")
  expect tab.is_visible(css("{table} {egg_at(at(0, 3))}.wanted")) and tab.count(css(".wanted")) == 1
}

test "keys don't move a lid that's being dragged, and Escape puts it back" {
  tab = open_tab(link)
  start = first_cell(tab, "A")
  point(tab, table, start.plus(at(1, 2)))
  tab.pointer_down()
  point(tab, table, at(1, 2))
  tab.press("down")
  expect drawn(tab) == "AAAA-....-...."
  tab.press("escape")
  tab.pointer_up()
  expect drawn_cells(tab, table, "A") == List.filled_by(4, i => start.plus(at(0, i)))
}

test "the list of keys doesn't hide the lid in hand" {
  tab = open_tab("/?lids=ECCCCC-ECCDDD-E.ABBD-EAABBD-EAAABD&tray=flat")
  tab.press_in(css(table), "down")
  lid = tab.bounding_box(css("{table} .in-hand"))
  expect not tab.bounding_box(css("#play-keys")).overlaps(lid)
}

test "a screen reader isn't told that another day's egg is today's" {
  tab = open_tab(link)
  tab.click("Day after")
  expect not tab.name_of(css(table)).contains("today")
}

test "on each day of a round, the table's label names the egg that has the star" {
  tab = open_tab(link)
  for _ in 0..Tray.dozen.egg_count() {
    expect starred(tab)
        .map(egg => "Table, with the starred egg in row {egg.row + 1}, column {egg.column + 1}")
      == [tab.name_of(css(table))]
    tab.click("Day after")
  }
}

test "a finger on the star drags the lid under it, and a tap there turns it" {
  tab = open_tab(link)
  drag(tab, [first_cell(tab, "A"), at(2, 0)])
  expect tab.is_visible(css(".hollow-star"))

  // This is on the star's lower edge.
  tab.finger_down(css(table), 400.0, 329.0)
  tab.finger_move(css(table), 400.0, 129.0)
  tab.finger_up()
  expect drawn(tab) == "AAAA-....-...." and not tab.is_visible(css(".hollow-star"))
  drag(tab, [at(0, 0), at(2, 0)])
  tab.finger_down(css(table), 400.0, 329.0)
  tab.finger_up()
  expect drawn(tab) == "..A.-..A.-..A."
}

fn heading(tab: BrowserTab) -> Text { tab.texts(css(".days h2"))[0] }

fn has_today_button(tab: BrowserTab) -> Bool { tab.is_visible(css("button", text: "Today")) }

fn starred(tab: BrowserTab) -> List<Cell> {
  Tray.dozen.eggs().filter(egg => tab.count(css("{egg_at(egg)} .badge-star")) == 1)
}

// The tests' clock starts just after nine in the morning.
const past_midnight = 15h + 1m

test "a finished packing is still right after midnight, though the sheet moves on" {
  tab = open_tab(link)
  expect not has_today_button(tab)
  tab.click("Show me how")
  packing = drawn(tab)
  wait(past_midnight)
  expect starred(tab) == [at(2, 2)] and heading(tab) == "The egg for Mar 1"
  expect status(tab) == "Packed, with just the right egg over!"
  tab.click("On paper")
  expect tab.texts(css(".calendar {egg_at(at(1, 1))} text")) == ["1", "Mar 2"]
  tab.click("On screen")
  tab.click("Today")
  expect heading(tab) == "Today's egg" and starred(tab) == [at(1, 1)] and drawn(tab) == packing
}

test "a day that was picked stays through midnights, and is called today's when it comes" {
  tab = open_tab(link)
  for _ in 0..2 { tab.click("Day after") }
  wait(past_midnight)
  expect heading(tab) == "The egg for Mar 3" and starred(tab) == [at(0, 0)]
  wait(24h)
  expect heading(tab) == "Today's egg" and starred(tab) == [at(0, 0)] and not has_today_button(tab)
}

type Step = midnight | day_before | day_after | today | pack | print | reload

// Days are counted from March 1, whose egg is number 10.
test "the table's date changes only when it's asked to, and no change moves a lid" {
  set_time_limit(2m)
  var steps = Step.all.flat_map(step => List.filled(3, step)), dice = random.new(each(1, 2, 3, 4))
  dice.shuffle(edit steps)

  // The page is opened between two minutes, and is read a second after each midnight.
  tab = open_blank_tab()
  wait(14h + 59m + 40s)
  tab.visit(link)
  var day = 0, today = 0, lids = drawn(tab)
  for step in steps {
    match step {
      :midnight => {
        wait(if today == 0 { 21s } else { 24h })
        today += 1
      }
      :day_before => {
        tab.click("Day before")
        day -= 1
      }
      :day_after => {
        tab.click("Day after")
        day += 1
      }
      :today => if day != today {
        tab.click("Today")
        day = today
      }
      :pack => {
        tab.click("Show me how")
        expect is_drawn_packed(tab)
        lids = drawn(tab)
      }
      :print => for is_printing in [true, false] { tab.set_printing(is_printing) }
      :reload => {
        tab.reload()
        day = today
        lids = "....-....-...."
      }
    }

    date = if day < 0 { "Feb {29 + day}" } else { "Mar {1 + day}" }
    expect heading(tab) == if day == today { "Today's egg" } else { "The egg for {date}" }
    expect starred(tab) == [Tray.dozen.egg((10 + 7 * day).floor_mod(12))]
    expect drawn(tab) == lids and has_today_button(tab) == (day != today)
  }
}
