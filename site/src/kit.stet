// A kit is a set of lids that keeps the rules, and so is worth trying on a tray.
import ./shape { Shape }
import ./tray { Tray }

// A piece of card. Its mark gives it a letter and a color, which it keeps as it's reshaped.
pub data Piece { key mark: Int, shape: Shape }

pub fn Piece.area(self) -> Size { @shape.area() }

// A piece that's too small to be a lid.
pub fn Piece.is_scrap(self, tray: Tray) -> Bool { @area() < tray.min_lid }

// Each lid is connected, since it has a Shape.
pub type Kit { pub readonly tray: Tray, pub readonly lids: List<Piece> }
  claim every lid in @lids { lid.shape.cells.size >= @tray.min_lid }
  claim @lids.sum(lid => lid.shape.cells.size) == @tray.rows * @tray.columns - 1

// Why some pieces aren't a kit.
pub type Flaw = too_many_bare(count: Int) | none_bare | scrap(Piece)

pub spec fn make_a_kit(tray: Tray, pieces: [Piece]) -> Bool {
  pieces.sum(piece => piece.shape.cells.size) == tray.egg_count() - 1
    and every piece in pieces { piece.shape.cells.size >= tray.min_lid }
}

pub fn Kit.of(tray: Tray, pieces: [Piece]) -> Kit {
  claim succeeds == make_a_kit(tray, pieces)
  claim if succeeds { result.tray == tray and result.lids == pieces }

  if pieces.first_where(piece => piece.is_scrap(tray)) is some(scrap) { fail Flaw.scrap(scrap) }
  bare = tray.egg_count() - pieces.sum(piece => piece.shape.cells.size)
  if bare > 1 { fail Flaw.too_many_bare(bare) }
  if bare < 1 { fail Flaw.none_bare }
  Kit { tray, lids: pieces }
}

pub fn Kit.marks(self) -> List<Int> {
  claim result.size == @lids.size and every i, lid in @lids { result[i] == lid.mark }

  @lids.map(lid => lid.mark)
}
