import random
import ./card { Card }
import ./grid { Cell }
import ./kit { Kit }
import ./tray { Tray }

pub fn at(row: Int, column: Int) -> Cell { Cell { row, column } }

// The cells that a picture such as "##-.#" marks with #. A dash starts the next row.
pub fn cells_in(picture: Str) -> List<Cell> {
  var cells = List<Cell>()
  for row, line in picture.split('-').list() {
    for column, mark in line.bytes {
      if mark == '#' { cells.push(at(row, column)) }
    }
  }

  cells
}

// Writes a symbol for each egg, with a dash between two rows, as a cut is spelled.
pub fn spell(tray: Tray, symbol_at: fn(Cell) -> Text) -> Text {
  tray.eggs().map(symbol_at).chunks(tray.columns).map(row => row.join("")).join("-")
}

pub fn card_of(tray: Tray, spelling: Str) -> Card {
  Card.read(tray, spelling) else panic("{spelling} doesn't fit the tray")
}

pub fn kit_of(tray: Tray, spelling: Str) -> Kit {
  card_of(tray, spelling).kit() catch _ { panic("{spelling} isn't a kit") }
}

// Grows two or three pieces at random until they make a kit.
pub fn random_card(tray: Tray, seed: Int) -> Card {
  var rng = random.new(seed)
  loop {
    var eggs = tray.eggs(), card = Card(tray)
    rng.shuffle(edit eggs)
    marks = eggs[..2 + rng.below(2)].map(egg => card.begin(egg))
    for _ in 0..12 {
      for egg in eggs[..eggs.size - 1] {
        if card.mark_at(egg) is none { card.grow(marks[rng.below(marks.size)], egg) }
      }
    }

    _ = card.kit() catch _ { continue }
    return card
  }
}
