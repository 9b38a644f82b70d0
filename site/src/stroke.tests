import ./helpers { at, card_of }
import ./tray { Tray }

// A plain model of cutting, which shares no code with the card. Each egg has its piece's number,
// or 0 if it's bare, and the numbers are put in reading order after every change.
data Model { columns: Int, minimum: Int, numbers: List<Int> }

fn Model.are_beside(self, a: Int, b: Int) -> Bool {
  (a / @columns - b / @columns).abs() + (a % @columns - b % @columns).abs() == 1
}

fn Model.is_beside(self, egg: Int, number: Int) -> Bool {
  for other, own in @numbers {
    if own == number and @are_beside(egg, other) { return true }
  }

  false
}

fn Model.cover(edit self, egg: Int, number: Int) {
  @numbers[egg] = number
  var parts = List.filled_by(@numbers.size, i => if @numbers[i] == 0 { 0 } else { i + 1 })
  loop {
    before = copy parts
    for a in 0..parts.size {
      for b in 0..parts.size {
        if @numbers[a] == @numbers[b] and @are_beside(a, b) { parts[a] = min(parts[a], parts[b]) }
      }
    }

    if parts == before { break }
  }

  @numbers = parts
}

const new_piece = 99

// If several scraps are beside the egg, any of them may take it, so this lists each outcome.
fn Model.tapped(self, egg: Int) -> List<Model> {
  var numbers = @numbers.filter(
    number => number != 0
      and @numbers.count(own => own == number) < @minimum
      and @is_beside(egg, number)
  )
  if numbers.is_empty() { numbers = [new_piece] }
  if @numbers[egg] != 0 { numbers = [0] }
  numbers.map(number => {
    var next = copy self
    next.cover(egg, number)
    next
  })
}

fn Model.dragged(self, start: Int, path: [Cell]) -> Model {
  var next = copy self
  if next.numbers[start] == 0 { next.cover(start, new_piece) }
  for cell in path {
    egg = cell.row * @columns + cell.column
    if not (0 <= cell.column < @columns and 0 <= egg < @numbers.size) { continue }
    number = copy next.numbers[start]
    if next.is_beside(egg, number) { next.cover(egg, number) }
  }

  next
}

fn model_of(card: Card) -> Model {
  columns = card.tray.columns
  var numbers = List.filled(card.tray.egg_count(), 0)
  for piece in card.pieces() {
    eggs = piece.shape.cells.map(cell => cell.row * columns + cell.column).sorted()
    for egg in eggs { numbers[egg] = eggs[0] + 1 }
  }

  Model { columns, minimum: card.tray.min_lid, numbers }
}

table Step | rows: Int | columns: Int {
  up       | -1        | 0
  down     | 1         | 0
  left     | 0         | -1
  right    | 0         | 1
}

// One with no steps is a tap. The others may wander off the tray and come back.
data Gesture { start: u8, steps: List<Step> }

test "taps and strokes make the pieces that a plain model makes" (
  tray: Tray,
  gestures: List<Gesture>,
) {
  var card = Card(tray)
  for gesture in gestures {
    start = gesture.start % tray.egg_count()
    var stroke = Stroke(card, tray.egg(start)), path = List<Cell>()
    for step in gesture.steps {
      path.push(at(stroke.tip.row + step.rows, stroke.tip.column + step.columns))
      stroke.move_to(path[path.size - 1])
    }

    before = model_of(card)
    card = stroke.outcome()
    if path.is_empty() {
      expect before.tapped(start).has(model_of(card))
    } else {
      expect model_of(card) == before.dragged(start, path)
    }
  }
}

test "a pointer that wobbles within one egg still taps it" {
  var stroke = Stroke(card_of(:dozen, "AAA.-....-...."), at(0, 0))
  stroke.move_to(at(0, 0))
  expect stroke.outcome().spelled() == ".AA.-....-...."
}
