// One press of the pointer on the card, from when it goes down until it's let go.
import ./card { Card }
import ./grid { Cell }

// A stroke works on its own copy of the card, so one that's interrupted changes nothing. It has no
// mark until it leaves the egg where it began, since it may turn out to be a tap.
pub type Stroke { pub readonly card: Card, pub readonly tip: Cell, mark: Int? }

pub fn Stroke.new(card: Card, start: Cell) -> Stroke {
  require card.tray.has(start)

  Stroke { card, tip: start, mark: none }
}

// A quick pointer skips cells, so this goes through the ones between.
pub fn Stroke.move_to(edit self, cell: Cell) {
  if cell == @tip { return }
  mark = @mark else @card.begin(@tip)
  for step in @tip.path_to(cell) { @card.grow(mark, step) }
  @mark = mark
  @tip = cell
}

// The card as it's left if the pointer is let go now.
pub fn Stroke.outcome(self) -> Card {
  var card = @card
  if @mark is none { card.toggle(@tip) }
  card
}
