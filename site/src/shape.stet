// A shape is some cells that hold together in one piece.
import ./grid { Cell }

// The cells are listed in an order that shows the shape to be connected.
pub type Shape { pub readonly cells: List<Cell> }
  claim @cells.size > 0
  // Every cell after the first touches an earlier one, so all can be reached from the first.
  claim every later in 1..@cells.size {
    any earlier in 0..later { @cells[later].touches(@cells[earlier]) }
  }
  // No cell is listed twice, so the size of the list is the shape's area.
  claim every later in 0..@cells.size {
    every earlier in 0..later { @cells[earlier] != @cells[later] }
  }

// All of `cells` that can be reached from `start` without leaving them.
pub fn Shape.around(start: Cell, cells: [Cell]) -> Shape {
  claim result.cells[0] == start
  claim every cell in result.cells { cell == start or cells.has(cell) }
  claim every cell in cells { not result.can_grow_to(cell) }

  var shape = Shape { cells: [start] }
  loop {
    next = cells.first_where(cell => shape.can_grow_to(cell)) else return shape
    shape.cells.push(next)
  }
}

pub fn Shape.area(self) -> Size { @cells.size }

pub fn Shape.can_grow_to(self, cell: Cell) -> Bool {
  not @cells.has(cell) and @cells.any(own => cell.touches(own))
}

// The shape's own cell that's nearest to its center of gravity.
pub fn Shape.middle(self) -> Cell {
  total = Cell { row: @cells.sum(cell => cell.row), column: @cells.sum(cell => cell.column) }
  nearest = @cells.min_by(cell => {
    gap = cell.times(@area()).minus(total)
    gap.row.pow(2) + gap.column.pow(2)
  })

  nearest else panic("a shape has a cell")
}

// Sorts cells into the shapes that they make.
pub fn split(cells: [Cell]) -> List<Shape> {
  var shapes = List<Shape>()
  for cell in cells {
    if not shapes.any(shape => shape.cells.has(cell)) { shapes.push(Shape.around(cell, cells)) }
  }

  shapes
}
