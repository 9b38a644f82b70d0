// The edge of a shape, as an SVG path with rounded corners.
import ./grid { Cell, Turn }
import ./shape { Shape }

// The width of a cell in every drawing.
pub const unit = 100

// The edge is drawn this far inside the cells, which leaves a gap between two lids.
const inset = 4
const radius = 16

// One side of a cell, walked along `heading` with the shape on the right.
data Side { cell: Cell, heading: Cell }

fn Side.inward(self) -> Cell { Turn.right.apply(@heading) }

fn Side.next(self, cells: [Cell]) -> Side {
  ahead = @cell.plus(@heading)
  if not cells.has(ahead) { return Side { cell: @cell, heading: @inward() } }
  across = ahead.minus(@inward())
  if cells.has(across) {
    return Side { cell: across, heading: Turn.left.apply(@heading) }
  }

  Side { cell: ahead, heading: @heading }
}

// The middle of the shape's first cell is at (0, 0), since that's what a lid turns about.
pub fn outline(shape: Shape) -> Text {
  cells = shape.cells.map(cell => cell.minus(shape.cells[0]))
  var unwalked = outer_sides(cells), path = ""

  // A shape with a hole has more than one loop.
  while not unwalked.is_empty() {
    var side = unwalked[0], corners = List<Text>()
    while unwalked.find(side) is some(position) {
      _ = unwalked.remove(position)
      next = side.next(cells)
      if next.heading != side.heading { corners.push(corner(side, next)) }
      side = next
    }

    path.add("M{corners.join("L")}Z")
  }

  path
}

fn outer_sides(cells: [Cell]) -> List<Side> {
  headings =
    [Turn.upright, :right, :half, :left].map(turn => turn.apply(Cell { row: 0, column: 1 }))
  cells
    .flat_map(cell => headings.map(heading => Side { cell, heading }))
    .filter(side => not cells.has(side.cell.minus(side.inward())))
}

// The curve from the end of one side to the start of the next.
fn corner(side: Side, next: Side) -> Text {
  on_grid = side.cell.times(unit).plus(side.heading.minus(side.inward()).times(unit / 2))
  tip = on_grid.plus(side.inward().plus(next.inward()).times(inset))
  start = tip.minus(side.heading.times(radius))
  end = tip.plus(next.heading.times(radius))
  "{start.column} {start.row}Q{tip.column} {tip.row} {end.column} {end.row}"
}
