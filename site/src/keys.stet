import ./grid { Cell }

// The step that an arrow key takes on a grid.
pub fn arrow_step(event: KeyEvent) -> Cell? {
  if event.alt or event.ctrl or event.meta { return none }
  match event.key {
    "ArrowUp" => Cell { row: -1, column: 0 }
    "ArrowDown" => Cell { row: 1, column: 0 }
    "ArrowLeft" => Cell { row: 0, column: -1 }
    "ArrowRight" => Cell { row: 0, column: 1 }
    else => none
  }
}
