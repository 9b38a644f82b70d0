// A shape is some cells that hold together in one piece.
import ./grid { Cell }

// The cells are listed in an order that shows the shape to be connected.
pub type Shape { pub readonly cells: List<Cell> }
  claim @cells.size > 0
  // Every cell after the first touches an earlier one, so all can be reached from the first.
  claim every later in 1..@cells.size {
    any earlier in 0..later { @cells[later].touches(@cells[earlier]) }
  }
  // No cell is listed twice, so the size of the list is the shape's area.
  claim every later in 0..@cells.size {
    every earlier in 0..later { @cells[earlier] != @cells[later] }
  }

// None of `cells` is beside the shape without being part of it.
pub spec fn is_whole(shape: Shape, cells: [Cell]) -> Bool {
  every own in shape.cells {
    every cell in cells {
      if cell.touches(own) { shape.cells.has(cell) }
    }
  }
}

pub spec fn are_apart(a: Shape, b: Shape) -> Bool {
  every cell in a.cells { not b.cells.has(cell) }
}

// All of `cells` that can be reached from `start` without leaving them.
pub fn Shape.around(start: Cell, cells: [Cell]) -> Shape {
  claim result.cells[0] == start
  claim every cell in result.cells { cell == start or cells.has(cell) }
  claim is_whole(result, cells)

  var shape = Shape { cells: [start] }
  loop {
    decreases cells.count(cell => not shape.cells.has(cell))

    next = cells.first_where(cell => shape.can_grow_to(cell)) else return shape
    shape.cells.push(next)
  }
}

pub fn Shape.area(self) -> Size { @cells.size }

pub fn Shape.can_grow_to(self, cell: Cell) -> Bool {
  not @cells.has(cell) and @cells.any(own => cell.touches(own))
}

// The shape's own cell that's nearest to its center of gravity.
pub fn Shape.middle(self) -> Cell {
  total = Cell { row: @cells.sum(cell => cell.row), column: @cells.sum(cell => cell.column) }
  nearest = @cells.min_by(cell => {
    gap = cell.times(@area()).minus(total)
    gap.row.pow(2) + gap.column.pow(2)
  })

  nearest else panic("a shape has a cell")
}

// Sorts cells into the shapes that they make.
pub fn split(cells: [Cell]) -> List<Shape> {
  claim every shape in result {
    is_whole(shape, cells) and every cell in shape.cells { cells.has(cell) }
  }

  claim every cell in cells {
    any shape in result { shape.cells.has(cell) }
  }

  claim every j in 0..result.size {
    every i in 0..j { are_apart(result[i], result[j]) }
  }

  var shapes = List<Shape>()
  for cell in cells {
    invariant every shape in shapes { is_whole(shape, cells) }

    if shapes.any(shape => shape.cells.has(cell)) { continue }
    found = Shape.around(cell, cells)
    prove every shape in shapes { are_apart(shape, found) } by {
      stays_outside(shape, found, cells, found.cells.size)
    }

    shapes.push(found)
  }

  shapes
}

// A shape that starts outside a whole one never enters it, since it would have to touch it first.
proof fn stays_outside(whole: Shape, other: Shape, cells: [Cell], count: Int) {
  require is_whole(whole, cells) and not whole.cells.has(other.cells[0])
  require every cell in other.cells { cells.has(cell) }
  require 0 <= count <= other.cells.size
  claim every i in 0..count { not whole.cells.has(other.cells[i]) }

  if count > 0 { stays_outside(whole, other, cells, count - 1) }
}
