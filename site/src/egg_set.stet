// A set of eggs, with a bit for each, which lets the search try a lid in one step.
import ./grid { Cell }
import ./tray { max_columns, max_rows }

pub type EggSet { bits: u32 = 0 } where bits < (1 << 30)

pub fn is_egg(cell: Cell) -> Bool { 0 <= cell.row < max_rows and 0 <= cell.column < max_columns }

// The bits go down each column in turn. The search fills a tray in that order, and meets its dead
// ends sooner by working across the short side.
fn position(egg: Cell) -> Int {
  require is_egg(egg)

  egg.column * max_rows + egg.row
}

pub spec fn EggSet.has(self, cell: Cell) -> Bool {
  opaque

  is_egg(cell) and ((@bits >> position(cell)) & 1) == 1
}

pub fn EggSet.of(eggs: [Cell]) -> EggSet {
  require eggs.all(egg => is_egg(egg))
  claim every cell: Cell { result.has(cell) == eggs.has(cell) }

  var set = EggSet {}
  for egg in eggs { set = set.adding(egg) }
  set
}

fn EggSet.adding(self, egg: Cell) -> EggSet {
  require is_egg(egg)
  claim every cell: Cell { result.has(cell) == (@has(cell) or cell == egg) }

  EggSet { bits: @bits | (u32(1) << position(egg)) }
}

pub fn EggSet.without(self, other: EggSet) -> EggSet {
  claim every cell: Cell { result.has(cell) == (@has(cell) and not other.has(cell)) }

  EggSet { bits: @bits & ~other.bits }
}

pub fn EggSet.first(self) -> Cell? {
  claim match result {
    some(egg) => @has(egg)
    none => every cell: Cell { not @has(cell) }
  }

  if @bits == 0 { return none }
  lowest = @bits.trailing_zeros()
  Cell { row: lowest % max_rows, column: lowest / max_rows }
}

pub fn EggSet.holds(self, cell: Cell) -> Bool {
  claim result == @has(cell)

  is_egg(cell) and ((@bits >> position(cell)) & 1) == 1
}

pub fn EggSet.is_within(self, other: EggSet) -> Bool {
  claim result == every cell: Cell {
    if @has(cell) { other.has(cell) }
  }

  @without(other).first() is none
}
