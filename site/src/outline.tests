import random
import ./helpers { at, cells_in }
import ./shape { split }
import ./tray { Tray }

// The corners of each loop, which are the control points of its curves.
fn corners(picture: Str) -> List<Text> {
  loops = outline(split(cells_in(picture))[0]).split('M').list()
  loops[1..].map(text => {
    curves = text.split('Q').list()
    curves[1..].map(curve => curve.words().list()[..2].join(",")).join(" ")
  })
}

test "a straight lid has four corners, just inside its cells" {
  expect corners("###") == ["246,-46 246,46 -46,46 -46,-46"]
}

test "an inside corner is set back too" {
  expect corners("#.-##") == ["46,-46 46,54 146,54 146,146 -46,146 -46,-46"]
}

test "a hole gets a loop of its own" {
  expect corners("###-#.#-###")
    == ["246,-46 246,246 -46,246 -46,-46", "46,46 46,154 154,154 154,46"]
}

// Every point that the path names is on its edge, or is the tip of a rounded corner.
fn polygons(path: Str) -> List<List<Cell>> {
  loops = path.split('M').list()
  loops[1..].map(text => {
    words = text.replace("Q", " ").replace("L", " ").replace("Z", "").words().list()
    numbers = words.map(word => word.to_int() else panic("{word} isn't a number"))
    numbers.chunks(2).map(pair => at(pair[1], pair[0]))
  })
}

// A point is inside if a line from it to the right crosses the edge an odd number of times.
fn is_inside(loops: [List<Cell>], point: Cell) -> Bool {
  var crossings = 0
  for points in loops {
    for i, from in points {
      to = points[(i + 1) % points.size]
      expect from.row == to.row or from.column == to.column
      if (from.row > point.row) != (to.row > point.row) and from.column > point.column {
        crossings += 1
      }
    }
  }

  crossings % 2 == 1
}

test "an outline goes round just its shape's eggs, and holds them together" (seed: u32) {
  var rng = random.new(seed), cells = List<Cell>()
  for egg in Tray.flat.eggs() {
    if rng.below(4) > 0 { cells.push(egg) }
  }

  for shape in split(cells) {
    loops = polygons(outline(shape))
    for row in -1..=5 {
      for column in -1..=6 {
        is_own = shape.cells.has(at(row, column))
        (y, x) = ((row - shape.cells[0].row) * 100, (column - shape.cells[0].column) * 100)
        expect is_inside(loops, at(y, x)) == is_own
        expect is_inside(loops, at(y, x + 50)) == (is_own and shape.cells.has(at(row, column + 1)))
        expect is_inside(loops, at(y + 50, x)) == (is_own and shape.cells.has(at(row + 1, column)))
      }
    }
  }
}
