// What the page tests share: ways to open the page, to play, and to read its pictures back. A
// picture is named by a CSS selector.
import test_tabs { BrowserTab, css, open_blank_tab, open_tab, wait }
import ./grid { Cell }
import ./helpers { at, spell }
import ./stored { store_cut, store_open_tray }
import ./tray { Tray }

pub const board = "#cutting-board"

// What the Dozen starts with. This copy is apart from notebook.stet's, so that it checks that one.
pub const first_cut = "AABB-A.BB-ACCC"

// This frees only two eggs, and has many nudges.
pub const flat_cut = "AABBBB-AAABBB-ACCBD.-CCCCDD-CCCDDD"

// A cut for each tray that has a nudge.
pub table near_miss(tray: Tray) -> Str {
  :dozen   => first_cut
  :fifteen => "AABCC-A.BCC-AABBC"
  :square  => "AAAA-BBBB-CCCC-CCC."
  :score   => "AAABB-AAABB-CC.BB-CCCCC"
  :crate   => "AAABB-AAABB-CC.BB-CCDDD-CCDDD"
  :flat    => flat_cut
}

fn number(text: Str) -> Int { text.trim().to_int() else panic("{text} isn't a number") }

fn attribute(tab: BrowserTab, selector: Str, name: Str) -> Text {
  tab.attribute(css(selector), name) else panic("{selector} has no {name}")
}

// The numbers in a style such as "transform: translate(1, 2)".
fn arguments(style: Str) -> List<Int> {
  style.split('(').list()[1].cut(')').0.split(',').list().map(part => number(part))
}

// The cells that a lid's bumps are drawn on, once its transform has moved them.
pub fn drawn_cells(tab: BrowserTab, picture: Str, letter: Str) -> List<Cell> {
  face = "{picture} [data-letter='{letter}'] .card-face"
  style = attribute(tab, face, "style")
  matrix = arguments(style)
  List.filled_by(tab.count(css("{face} circle")), i => {
    bump = "{face} circle:nth-of-type({i + 1})"
    (x, y) = (number(attribute(tab, bump, "cx")), number(attribute(tab, bump, "cy")))
    at(
      (matrix[1] * x + matrix[3] * y + matrix[5]) / 100,
      (matrix[0] * x + matrix[2] * y + matrix[4]) / 100,
    )
  })
}

fn label_cell(tab: BrowserTab, picture: Str, letter: Str) -> Cell {
  style = attribute(tab, "{picture} [data-letter='{letter}'] text", "style").replace("px", "")
  offsets = arguments(style)
  at(offsets[1] / 100, offsets[0] / 100)
}

// Spells what's drawn over a tray as a card is spelled. Overlapping lids show as extra letters.
pub fn drawn_lids(tab: BrowserTab, picture: Str, tray: Tray) -> Text {
  var over = Map<Cell, Text>()
  for letter in tab.texts(css("{picture} .lid text")) {
    cells = drawn_cells(tab, picture, letter)
    expect cells.has(label_cell(tab, picture, letter))
    for cell in cells { over.get_or_insert(cell, "").add(letter) }
  }

  spell(tray, egg => over.get(egg) else ".")
}

pub fn point(tab: BrowserTab, picture: Str, cell: Cell) {
  tab.point_at(css(picture), F64(cell.column * 100), F64(cell.row * 100))
}

// Presses on the first cell, moves through the rest, and lets go.
pub fn drag_through(tab: BrowserTab, picture: Str, cells: [Cell]) {
  point(tab, picture, cells[0])
  tab.pointer_down()
  for cell in cells[1..] { point(tab, picture, cell) }
  tab.pointer_up()
}

pub fn cut(tab: BrowserTab, cells: [Cell]) { drag_through(tab, board, cells) }

// Spells the colors of the eggs, with o for green, x for red and ? for undecided.
pub fn drawn_verdicts(tab: BrowserTab, tray: Tray) -> Text {
  spell(tray, egg => {
    class = attribute(tab, "#verdict-board {egg_at(egg)}", "class")
    if class.contains("green") { "o" } else if class.contains("red") { "x" } else { "?" }
  })
}

pub fn egg_at(cell: Cell) -> Text {
  ".egg[transform='translate({cell.column * 100} {cell.row * 100})']"
}

// The name of the tray that's open.
pub fn open_title(tab: BrowserTab) -> Text { tab.name_of(css(".trays [aria-pressed='true']")) }

// What the row of trays says under one of them.
pub fn record(tab: BrowserTab, tray: Tray) -> Text { tab.texts(css("#record-{tray.name}"))[0] }

// Opens the page in a window of this size. A touch screen makes its text and buttons larger.
pub fn open_sized(width: Int, height: Int, has_touch: Bool) -> BrowserTab {
  tab = open_blank_tab()
  if has_touch { tab.add_touch_screen() }
  tab.resize(width, height)
  tab.visit("/")
  tab
}

// Opens the page, and waits for the search to end.
pub fn open_searched() -> BrowserTab {
  tab = open_tab("/")
  wait(1s)
  tab
}

// Reloads the page on this cut, and waits for the search to end.
pub fn load_cut(tab: BrowserTab, tray: Tray, spelling: Str) {
  store_cut(tab, tray, spelling)
  store_open_tray(tab, tray.name)
  tab.reload()
  wait(1s)
}

// Reshapes the first screen's lids into AAAA-A.BB-ABBB, which wins, and waits for the search.
pub fn cut_winner(tab: BrowserTab) {
  cut(tab, [at(0, 1), at(0, 3)])
  cut(tab, [at(1, 2), at(1, 3), at(2, 3), at(2, 1)])
  wait(1s)
}

// Opens the page on a cut, and waits for the search to end.
pub fn open_on(tray: Tray, spelling: Str) -> BrowserTab {
  tab = open_tab("/")
  load_cut(tab, tray, spelling)
  tab
}

// What the page says of the first cut.
pub const first_offer: List<Text> = [
  "Nudge 1 of 21",
  "Give row 1, column 3 to A. Then 12 of 12 eggs can be left out.",
]

pub const looking = "Looking for a nudge…"

// What "Keep" shows.
pub fn chosen(tab: BrowserTab) -> Text {
  tab.texts(css("#keep option[value='{tab.value("Keep")}']"))[0]
}

pub fn ask(tab: BrowserTab) {
  tab.click("Nudge me")
  wait(1s)
}

pub fn said(tab: BrowserTab) -> List<Text> { tab.texts(css("#nudge [role='status'] p")) }

// Spells the marks on the board, with a dot for an egg that would be bare, and _ for no mark.
pub fn drawn_marks(tab: BrowserTab, tray: Tray) -> Text {
  spell(tray, egg => {
    mark = "{board} .nudge-mark[transform='translate({egg.column * 100} {egg.row * 100})']"
    if tab.count(css(mark)) == 0 { return "_" }
    tab.texts(css("{mark} text")).join("") + ".".repeat(tab.count(css("{mark} .bare")))
  })
}

pub fn shows_nothing(tab: BrowserTab) -> Bool {
  said(tab).is_empty() and tab.count(css("#nudge button, .nudge-mark")) == 0
}

// Clears the Dozen, and then opens the Square and cuts its last row.
pub fn change_two_trays(tab: BrowserTab) {
  tab.click("Clear")
  tab.click("Square")
  expect has_no_history(tab)
  cut(tab, [at(3, 0), at(3, 3)])
}

pub fn has_no_history(tab: BrowserTab) -> Bool {
  tab.is_disabled("Undo") and tab.is_disabled("Redo")
}

// What the cutting board shows.
pub fn drawn_cut(tab: BrowserTab, tray: Tray) -> Text { drawn_lids(tab, board, tray) }
