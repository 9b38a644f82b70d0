// The card that lies over a tray, and how the player has cut it so far.
import ./grid { Cell }
import ./kit { Kit, Piece, make_a_kit }
import ./packing { Pose, placed }
import ./shape { Shape, are_apart, split }
import ./tray { Tray }

// There's one for each egg of the largest tray, so they can't run out.
const letters = "ABCDEFGHIJKLMNOPQRSTUVWXYZ1234"

pub fn letter(mark: Int) -> Text { "{Char(letters[mark])}" }

// `marks` says which piece covers each egg, and leaves out the eggs that are bare. The cells that
// share a mark are kept connected, by giving a new mark to whatever gets cut off.
pub type Card { pub readonly tray: Tray, marks: Map<Cell, Int> }
  claim every method { @tray == old @tray }

pub fn Card.new(tray: Tray) -> Card { Card { tray, marks: Map() } }

// The card that's cut as the kit lies in one of its packings.
pub fn Card.packed(kit: Kit, poses: [Pose]) -> Card {
  var card = Card(kit.tray)
  for i, lid in kit.lids {
    for egg in placed(lid.shape, poses[i]) { card.marks[egg] = lid.mark }
  }

  card
}

pub fn Card.is_blank(self) -> Bool { @marks.is_empty() }

pub fn Card.mark_at(self, egg: Cell) -> Int? { @marks.get(egg) }

// The piece lies on eggs that have its mark, and takes in every such egg that's beside it.
pub spec fn Card.has_piece(self, piece: Piece) -> Bool {
  (every cell in piece.shape.cells { @tray.has(cell) and @marks.get(cell) == piece.mark })
    and every own in piece.shape.cells {
      every egg: Cell {
        if @tray.has(egg) and egg.touches(own) and @marks.get(egg) == piece.mark {
          piece.shape.cells.has(egg)
        }
      }
    }
}

// These are just the pieces that were cut, and each covered egg is in exactly one of them.
pub spec fn Card.is_cut_into(self, pieces: [Piece]) -> Bool {
  (every piece in pieces { @has_piece(piece) })
    and (every egg: Cell {
      if @tray.has(egg) and @marks.has(egg) {
        any piece in pieces { piece.shape.cells.has(egg) }
      }
    })
    and every j in 0..pieces.size {
      every i in 0..j { are_apart(pieces[i].shape, pieces[j].shape) }
    }
}

// The pieces, in the order of their letters.
pub fn Card.pieces(self) -> List<Piece> {
  claim @is_cut_into(result)

  marks = Set.of(@marks.values()).keys().sorted()
  prove marks.all_distinct(mark => mark)
  prove every _, mark in @marks { marks.has(mark) }
  var pieces = List<Piece>()
  for done, mark in marks {
    invariant every piece in pieces { @has_piece(piece) and marks[..done].has(piece.mark) }
    invariant every egg: Cell {
      if @tray.has(egg) and @marks.get(egg) is some(over) and marks[..done].has(over) {
        any piece in pieces { piece.shape.cells.has(egg) }
      }
    }

    invariant every j in 0..pieces.size {
      every i in 0..j { are_apart(pieces[i].shape, pieces[j].shape) }
    }

    pieces.append(@pieces_marked(mark))
  }

  pieces
}

// Fails with the Flaw, if the pieces don't make a kit.
pub fn Card.kit(self) -> Kit {
  claim succeeds == make_a_kit(@tray, @pieces())
  claim if succeeds { result.tray == @tray and @is_cut_into(result.lids) }

  Kit.of(@tray, @pieces())
}

fn Card.pieces_marked(self, mark: Int) -> List<Piece> {
  claim every piece in result { piece.mark == mark and @has_piece(piece) }
  claim every egg: Cell {
    if @tray.has(egg) and @marks.get(egg) == mark {
      any piece in result { piece.shape.cells.has(egg) }
    }
  }

  claim every j in 0..result.size {
    every i in 0..j { are_apart(result[i].shape, result[j].shape) }
  }

  @shapes(mark).map(shape => Piece { mark, shape })
}

fn Card.shapes(self, mark: Int) -> List<Shape> {
  split(@tray.eggs().filter(egg => @mark_at(egg) == mark))
}

// Returns the mark of the piece that's over an egg, and begins a new piece there if it's bare.
pub fn Card.begin(edit self, egg: Cell) -> Int {
  require @tray.has(egg)

  mark = @mark_at(egg) else @unused_mark()
  @marks[egg] = mark
  mark
}

// Grows a piece over an egg beside it, taking that from any other piece. Elsewhere it does nothing.
pub fn Card.grow(edit self, mark: Int, egg: Cell) {
  if not @tray.has(egg) or not @shapes(mark).any(shape => shape.can_grow_to(egg)) { return }
  @uncover(egg)
  @marks[egg] = mark
}

// Uncovers an egg, or else covers it. A scrap beside it takes it, so that taps alone can make a
// lid.
pub fn Card.toggle(edit self, egg: Cell) {
  require @tray.has(egg)

  if @marks.has(egg) { return @uncover(egg) }
  beside = @pieces().filter(piece => piece.is_scrap(@tray) and piece.shape.can_grow_to(egg))
  @marks[egg] = if beside.is_empty() { @unused_mark() } else { beside[0].mark }
}

// What's to be over one egg: a piece's mark, or none to leave it bare.
pub data Change { key egg: Cell, mark: Int? }

// Unlike a stroke, this gives no new mark to a part that's cut off. So before the result is used,
// check that each mark is still one piece.
pub fn Card.changed(self, changes: [Change]) -> Card {
  claim result.tray == @tray
  claim every egg: Cell {
    result.mark_at(egg) == match changes.last_where(change => change.egg == egg) {
      some(change) => change.mark
      none => @mark_at(egg)
    }
  }

  var card = self
  for change in changes {
    match change.mark {
      some(mark) => card.marks[change.egg] = mark
      none => _ = card.marks.swap_remove(change.egg)
    }
  }

  card
}

fn Card.uncover(edit self, egg: Cell) {
  if @marks.swap_remove(egg) is some(mark) { @separate(mark) }
}

// If a piece has fallen apart, the largest part keeps its mark and the others get their own.
fn Card.separate(edit self, mark: Int) {
  for i, part in @shapes(mark).sorted_by(shape => -shape.area()) {
    if i == 0 { continue }
    fresh = @unused_mark()
    for cell in part.cells { @marks[cell] = fresh }
  }
}

fn Card.unused_mark(self) -> Int {
  used = @marks.values()
  var mark = 0
  while used.has(mark) {
    decreases used.count(other => other >= mark)

    mark += 1
  }

  mark
}

// Spells the card a row at a time, as in "AAAA-A.BB-ABBB". That's how it's saved and shared.
pub fn Card.spelled(self) -> Text {
  symbols = @tray.eggs().map(egg => @mark_at(egg).map(mark => letter(mark)) else ".")
  symbols.chunks(@tray.columns).map(row => row.join("")).join("-")
}

pub fn Card.read(tray: Tray, spelling: Str) -> Card? {
  claim if result is some(card) { card.tray == tray }

  rows = spelling.split('-').list()
  if rows.size != tray.rows or rows.any(row => row.size != tray.columns) { return none }
  var card = Card(tray)
  for egg in tray.eggs() {
    symbol = rows[egg.row][egg.column]
    if symbol != '.' { card.marks[egg] = try letters.bytes.find(symbol) }
  }

  for mark in 0..letters.size { card.separate(mark) }
  card
}
