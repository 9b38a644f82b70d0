// The table on which a puzzle's lids are dragged and turned by hand.
import ./attempt { Attempt, Progress }
import ./drawing { Carton, Egg, Lid, Picture, cell_under }
import ./grid { Cell }
import ./keys { arrow_step }
import ./outline { unit }
import ./words { place_name }

// A pointer that's holding a lid. `before` is put back if the drag is interrupted.
data Grip { pointer: Int, cell: Cell, before: Attempt, has_moved: Bool = false }

pub view PlayTable(edit attempt: Attempt, spare: Cell, progress: Progress) {
  var grip: Grip? = none

  fn cell_at(event: PointerEvent) -> Cell {
    cell_under(event, @attempt.table.columns).plus(@attempt.table.corner)
  }

  fn press(event: PointerEvent) {
    if event.button != 0 or @grip is not none { return }
    cell = cell_at(event)
    if @attempt.pick_up(cell) { @grip = Grip { pointer: event.id, cell, before: @attempt } }
  }

  // The lid is moved from where the drag began, so that bumping the edge doesn't shift the grip.
  fn drag(event: PointerEvent) {
    cell = cell_at(event)
    if edit @grip is some(grip) and grip.pointer == event.id {
      if cell != grip.cell { grip.has_moved = true }
      var moved = copy grip.before
      moved.slide(cell.minus(grip.cell))
      @attempt = moved
    }
  }

  fn release(event: PointerEvent) {
    if @grip is some(grip) and grip.pointer == event.id {
      if not grip.has_moved { @attempt.turn(:right, grip.cell) }
      @grip = none
    }
  }

  fn cancel() {
    if @grip is some(grip) { @attempt = grip.before }
    @grip = none
  }

  fn steer(event: KeyEvent) {
    if event.key == "Escape" { return cancel() }
    if @grip is not none or event.ctrl or event.meta or event.alt { return }
    match event.key {
      "r" | "R" => @attempt.turn(:right, @attempt.middle())
      "f" | "F" => @attempt.turn(:flipped, @attempt.middle())
      "n" | "N" => @attempt.pick_next()
      else => @attempt.slide(arrow_step(event) else return)
    }

    event.prevent_default()
  }

  (table, kit) = (@attempt.table, @attempt.kit)

  <div class="board play-table" class.packed={progress == :packed}>
    <Picture
      rows={table.rows}
      columns={table.columns}
      id="play-table"
      role="application"
      aria-label="Table, with the starred egg in {place_name(spare)}"
      aria-describedby="play-keys"
      tabindex="0"
      on.pointerdown={press(event)}
      on.pointermove={drag(event)}
      on.pointerup={release(event)}
      on.pointercancel={if @grip?.pointer == event.id { cancel() }}
      on.keydown={steer(event)}
    >
      <g transform="translate({-table.corner.column * unit} {-table.corner.row * unit})">
        <Carton tray={kit.tray}/>
        for egg in kit.tray.eggs() key egg {
          <Egg at={egg} class.wanted={egg == spare}>
            if egg == spare {
              <path class="badge-star" d="M0-12l5 11l12 1l-9 8l3 12l-11-6l-11 6l3-12l-9-8l12-1z"/>
            }
          </Egg>
        }

        for lid in @attempt.stack key lid {
          <Lid
            piece={kit.lids[lid]}
            pose={@attempt.poses[lid]}
            class.in-hand={lid == @attempt.in_hand()}
          />
        }

        if progress == :spare_covered { <HollowStar at={spare}/> }
      </g>
    </Picture>
    <p id="play-keys" class="keys">
      "Arrows slide the lid in hand, R turns it, F flips it, and N takes the next."
    </p>
  </div>
}

// Marks the wanted egg on top of the lids that cover it. It goes round any letter that's there.
view HollowStar(at: Cell) {
  edge = "M0-50L17-23L48-15L28 9L29 40L0 29L-29 40L-28 9L-48-15L-17-23Z"

  <g class="hollow-star" transform="translate({at.column * unit} {at.row * unit})">
    <path class="border" d={edge}/>
    <path d={edge}/>
  </g>
}
