// The trays, eggs and lids that every picture is made of. A cell's middle is at its column and row
// times `unit`.
import ./bounds { Bounds, laid_down }
import ./card { letter }
import ./grid { Cell }
import ./kit { Piece }
import ./outline { outline, unit }
import ./packing { Pose }
import ./tray { Tray }

// The width of a tray's rim, and so of the margin round a picture.
pub const rim = 16

const color_count = 6
const egg_path = "M0-37C17-37 30-12 30 7A30 30 0 0 1-30 7C-30-12-17-37 0-37Z"

// The width or height of a picture that's this many cells across.
pub fn span(cells: Int) -> Int { cells * unit + 2 * rim }

pub fn view_box(rows: Int, columns: Int) -> Text {
  "{-unit / 2 - rim} {-unit / 2 - rim} {span(columns)} {span(rows)}"
}

// The cell under the pointer, in a picture that's this many cells across. It may be outside.
pub fn cell_under(event: PointerEvent, columns: Int) -> Cell {
  scale = F64(span(columns)) / event.width
  Cell { row: cell_index(event.y * scale), column: cell_index(event.x * scale) }
}

fn cell_index(offset: F64) -> Int {
  ((offset - F64(rim)) / F64(unit)).floor().to_int_clamped(-99, 99)
}

// A picture that's this many cells across, which keeps its shape as it's resized.
pub view Picture(rows: Int, columns: Int, children: view(), ...svg) {
  <svg
    class="picture"
    viewBox={view_box(rows, columns)}
    style.--aspect="{F64(span(columns)) / F64(span(rows))}"
    style.--cells-across="{F64(span(columns)) / F64(unit)}"
    ...
  >
    children()
  </svg>
}

// An empty tray.
pub view Carton(tray: Tray) {
  corner = -unit / 2 - rim

  <g class="carton">
    <rect x={corner} y={corner} width={span(tray.columns)} height={span(tray.rows)} rx="34"/>
    for cup in tray.eggs() key cup {
      (x, y) = (cup.column * unit, cup.row * unit)
      <circle class="cup" cx={x} cy={y} r="44"/>
      if cup.row > 0 and cup.column > 0 {
        <circle class="post" cx={x - unit / 2} cy={y - unit / 2} r="11"/>
      }
    }
  </g>
}

// The children are drawn on the shell.
pub view Egg(at: Cell, children: view(), ...g) {
  <g class="egg" transform="translate({at.column * unit} {at.row * unit})" ...>
    <circle class="reach" r={unit / 2}/>
    <path class="shadow" d={egg_path}/>
    <path class="shell-color" d={egg_path}/>
    <ellipse class="shine" cx="-11" cy="-14" rx="5" ry="10" transform="rotate(24 -11 -14)"/>
    children()
  </g>
}

// A frame round one cell.
pub view Ring(at: Cell, ...rect) {
  <rect
    class="ring"
    x={at.column * unit - 47}
    y={at.row * unit - 47}
    width="94"
    height="94"
    rx="22"
    ...
  />
}

// A piece of card, with a bump for each egg that it covers.
pub view Lid(piece: Piece, pose: Pose, ...g) {
  shape = piece.shape
  across = pose.turn.apply(Cell { row: 0, column: 1 })
  down = pose.turn.apply(Cell { row: 1, column: 0 })
  origin = pose.at.times(unit)
  label = pose.move(shape, shape.middle()).times(unit)

  <g class="lid color-{piece.mark % color_count}" data-letter={letter(piece.mark)} ...>
    <g
      class="card-face"
      style.transform="matrix({across.column}, {across.row}, {down.column}, {down.row}, {origin.column}, {origin.row})"
    >
      <path d={outline(shape)}/>
      for cell in shape.cells key cell {
        bump = cell.minus(shape.cells[0]).times(unit)
        <circle cx={bump.column} cy={bump.row} r="29"/>
      }
    </g>
    <text style.transform="translate({label.column}px, {label.row}px)">{letter(piece.mark)}</text>
  </g>
}

// A picture of one lid by itself. A blank one takes the same room, and shows nothing.
pub view LoneLid(piece: Piece, is_blank: Bool = false) {
  pose = laid_down(piece.shape, Cell { row: 0, column: 0 })
  Bounds { rows, columns, .. } = Bounds.of(piece.shape, pose)
  label = "Lid {letter(piece.mark)}, over {piece.area()} eggs"

  if is_blank {
    <Picture rows={rows} columns={columns} aria-hidden="true"></Picture>
  } else {
    <Picture rows={rows} columns={columns} role="img" aria-label={label}>
      <Lid piece={piece} pose={pose}/>
    </Picture>
  }
}
