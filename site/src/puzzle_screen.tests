import test_tabs { BrowserTab, css, open_blank_tab, open_tab, role, wait }
import ./helpers { at }
import ./screen {
  board, cut, cut_winner, drawn_cells, drawn_lids, drawn_verdicts, egg_at, open_searched,
}
import ./tray { Tray }

with test_tabs

const link = "/?lids=AAAA-A.BB-ABBB&tray=dozen"

fn calendar(tab: BrowserTab, part: Str) -> List<Text> {
  Tray.dozen.eggs().flat_map(egg => tab.texts(css(".calendar {egg_at(egg)} {part}")))
}

test "only a winning set opens as a puzzle, and its link works in another browser" {
  tab = open_searched()
  expect not tab.is_visible("Play or print it")
  cut_winner(tab)
  tab.click("Play or print it")
  tab.click("Copy link")
  expect (tab.copied() else "").ends_with(link) and tab.is_visible("Link copied")
  friend = open_tab(link, browser: "friend")
  expect friend.is_visible("A puzzle of 2 lids, with a different egg on each of 12 days.")
  tab.back()
  expect drawn_lids(tab, board, :dozen) == "AAAA-A.BB-ABBB"
}

// README.md has these steps, so change both or neither.
test "the example in README.md goes from the first cut to a puzzle's link" {
  tab = open_searched()
  expect tab.has_text(css("#verdict-status"), "10 of 12 eggs can be left out.")
  cut(tab, [at(2, 1), at(2, 0)])
  wait(1s)
  expect drawn_verdicts(tab, :dozen) == "oooo-oooo-oooo" and tab.is_visible("Always one egg over!")
  for label in ["Play or print it", "Copy link"] { tab.click(label) }
  expect tab.is_visible("Today's egg")
  expect (tab.copied() else "").ends_with("/?lids=AABB-A.BB-CCCC&tray=dozen")
}

test "a link is refused if its lids miss an egg, are too small or can't be read" {
  tab = open_blank_tab()
  for query in [
    "AABB-A.BB-ACCC&tray=dozen", "AABB-C.DD-CDDD&tray=dozen", "AAAA-A.BB&tray=dozen",
    "AAAA-A.BB-ABBB",
  ] {
    tab.visit("/?lids={query}")
    expect tab.is_visible(role(:alert)) and not tab.is_visible("Copy link")
  }

  tab.click("Cut your own lids")
  expect tab.is_visible("Cutting board")
}

// The tests' clock starts on 2027-03-01, which is day 20,878, and 20,878 * 7 leaves 10 over 12.
test "the sheet has a different day on each egg, starting today" {
  tab = open_tab(link)
  tab.click("On paper")
  expect calendar(tab, ".day").join(" ") == "3 10 5 12 7 2 9 4 11 6 1 8"
  expect calendar(tab, ".date")[..3] == ["Mar 3", "Mar 10", "Mar 5"]
  expect tab.has_text(css(".sheet"), "After day 12, begin again.")
}

test "today is the reader's own, and moves on at midnight" {
  tab = open_blank_tab()
  tab.set_time_zone("Pacific/Honolulu")
  tab.visit(link)
  tab.click("On paper")
  expect calendar(tab, ".date")[3] == "Feb 28" and calendar(tab, ".day")[3] == "1"

  // It's just after 11 at night there.
  wait(1h)
  expect calendar(tab, ".date")[10] == "Mar 1" and calendar(tab, ".day")[10] == "1"
}

test "a sheet that's printed just after midnight starts on the new day" {
  tab = open_blank_tab()
  tab.set_time_zone("Pacific/Honolulu")
  wait(59m + 45s)
  tab.visit(link)
  tab.click("On paper")
  expect calendar(tab, ".date")[3] == "Feb 28"
  wait(30s)
  tab.set_printing(true)
  expect calendar(tab, ".date")[10] == "Mar 1" and calendar(tab, ".day")[10] == "1"
}

test "on paper there's only the sheet, with the lids at the tray's scale" {
  tab = open_tab(link)
  tab.resize(390, 800)
  tab.set_printing(true)
  expect not tab.is_visible("Flip")
    and not tab.is_visible("Print")
    and not tab.is_visible("Copy link")
  expect Set.of(drawn_cells(tab, ".cutouts", "A"))
    == Set.of([at(0, 0), at(0, 1), at(0, 2), at(0, 3), at(1, 0), at(2, 0)])

  // A picture has a rim of 0.16 cells on each side, and 24 mm is 90.7 pixels.
  widths = tab.bounding_boxes(css(".sheet .picture")).map(box => box.width.round())
  expect widths == [392.0, 392.0, 301.0]
}

test "each answer leaves out its own day's egg" {
  tab = open_tab(link)
  tab.click("On paper")
  expect tab.count(css("figure")) == 0
  tab.click("Add a page of answers")
  expect tab.count(css("figure")) == 12
  expect tab.texts(css("figcaption"))[1] == "Day 2, Mar 2"
  expect tab.count(css("figure:nth-of-type(2) {egg_at(at(1, 1))}")) == 1
  expect drawn_lids(tab, "figure:nth-of-type(2)", :dozen) == "AAAA-A.BB-ABBB"
}
