import ./grid { Cell }

pub fn at(row: Int, column: Int) -> Cell { Cell { row, column } }

// The cells that a picture such as "##-.#" marks with #. A dash starts the next row.
pub fn cells_in(picture: Str) -> List<Cell> {
  var cells = List<Cell>()
  for row, line in picture.split('-').list() {
    for column, mark in line.bytes {
      if mark == '#' { cells.push(at(row, column)) }
    }
  }

  cells
}
