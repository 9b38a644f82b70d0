// Squares on a grid, and the ways to turn something that's made of them.

// Rows count downward, and columns to the right.
pub data Cell { row: Int, column: Int }

pub fn Cell.plus(self, step: Cell) -> Cell {
  Cell { row: @row + step.row, column: @column + step.column }
}

pub fn Cell.minus(self, other: Cell) -> Cell {
  Cell { row: @row - other.row, column: @column - other.column }
}

pub fn Cell.times(self, factor: Int) -> Cell {
  Cell { row: @row * factor, column: @column * factor }
}

// In the order that one would read them.
pub fn Cell.comes_before(self, other: Cell) -> Bool {
  claim result == (@row < other.row or (@row == other.row and @column < other.column))

  (@row, @column) < (other.row, other.column)
}

// Two cells touch if they share a side. A corner isn't enough.
pub fn Cell.touches(self, other: Cell) -> Bool {
  claim result == ((@row - other.row).abs() + (@column - other.column).abs() == 1)

  if @row == other.row { return are_next(@column, other.column) }
  @column == other.column and are_next(@row, other.row)
}

fn are_next(a: Int, b: Int) -> Bool { a != b and min(a, b) + 1 == max(a, b) }

// The cells that lead from here to `goal`, each touching the last, and not counting this one.
pub fn Cell.path_to(self, goal: Cell) -> List<Cell> {
  var path = List<Cell>(), here = self
  while here != goal {
    gap = goal.minus(here)
    if gap.row.abs() > gap.column.abs() {
      here.row += gap.row.clamp(-1, 1)
    } else {
      here.column += gap.column.clamp(-1, 1)
    }

    path.push(here)
  }

  path
}

// The eight ways for a flat piece to lie. It's flipped left to right first, if at all, and then
// turned clockwise.
pub table Turn  | quarters: Int | is_flipped: Bool {
  upright       | 0             | false
  right         | 1             | false
  half          | 2             | false
  left          | 3             | false
  flipped       | 0             | true
  flipped_right | 1             | true
  flipped_half  | 2             | true
  flipped_left  | 3             | true
}

pub fn Turn.apply(self, step: Cell) -> Cell {
  row = step.row
  column = if @is_flipped { -step.column } else { step.column }
  match @quarters {
    0 => Cell { row, column }
    1 => Cell { row: column, column: -row }
    2 => Cell { row: -row, column: -column }
    else => Cell { row: -column, column: row }
  }
}

// The one turn that does the same as this and then `next`.
pub fn Turn.then(self, next: Turn) -> Turn {
  quarters = next.quarters + if next.is_flipped { 4 - @quarters } else { @quarters }
  Turn.all[quarters % 4 + if @is_flipped != next.is_flipped { 4 } else { 0 }]
}
