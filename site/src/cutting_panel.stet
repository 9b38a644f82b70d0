// Where the player cuts the lids, with a pointer or with the keys.
import icons { Icon }
import ./card { letter }
import ./drawing { Carton, Egg, Lid, Picture, Ring, cell_under }
import ./grid { Cell }
import ./keep_list { KeepList }
import ./keys { arrow_step }
import ./nudge_box { NudgeBox, focus_in_place }
import ./nudge_mark { NudgeMark }
import ./nudging
import ./packing { Pose }
import ./words { card_summary, place_name }
import ./workshop

pub view CuttingPanel() {
  fn ask() {
    nudging.look()
    focus_in_place("#nudge")
  }

  <section class="panel cutting" aria-labelledby="cutting-title">
    <h2 id="cutting-title">"Cut the lids"</h2>
    <p class="muted">
      "Drag to draw a lid or grow one, and tap to uncover an egg. "
      <strong>"Each lid covers at least {workshop.tray.min_lid}."</strong>
    </p>
    <div class="board"><CuttingBoard/></div>
    <div class="below-board">
      <p id="cutting-status" role="status">{card_summary(workshop.card)}</p>
      <NudgeBox/>
    </div>
    <div class="row">
      <div class="asking">
        <KeepList/>
        <button id="nudge-me" class="small" disabled={not nudging.can_look} on.click={ask()}>
          "Nudge me"
        </button>
      </div>
      <button
        class="small ghost"
        disabled={not workshop.can_undo}
        on.click={workshop.undo_change()}
      >
        <Icon name={icons.undo_2}/>"Undo"
      </button>
      <button
        class="small ghost"
        disabled={not workshop.can_redo}
        on.click={workshop.redo_change()}
      >
        <Icon name={icons.redo_2}/>"Redo"
      </button>
      <button class="small ghost" disabled={workshop.card.is_blank()} on.click={workshop.clear()}>
        <Icon name={icons.eraser}/>"Clear"
      </button>
    </div>
  </section>
}

view CuttingBoard() {
  var cursor = Cell { row: 0, column: 0 }
  var pointer: Int? = none  // The one that's drawing. Any other finger is ignored.

  // If the screen was left in the middle of a stroke, nothing else would ever end it.
  task drop_stale_stroke { workshop.cancel_stroke() }

  fn press(event: PointerEvent) {
    egg = cell_under(event, workshop.tray.columns)
    if event.button != 0 or workshop.is_stroking or not workshop.tray.has(egg) { return }
    @pointer = event.id
    @cursor = egg
    workshop.start_stroke(egg)
  }

  // An arrow moves the cursor, and with Shift it drags too.
  fn steer(event: KeyEvent) {
    next = @cursor.plus(arrow_step(event) else return)
    event.prevent_default()
    if not workshop.tray.has(next) { return }
    if event.shift { stroke_to(next) }
    @cursor = next
  }

  fn stroke_to(end: Cell) {
    workshop.start_stroke(@cursor)
    workshop.move_stroke(end)
    workshop.finish_stroke()
  }

  tray = workshop.tray

  <Picture
    rows={tray.rows}
    columns={tray.columns}
    id="cutting-board"
    role="application"
    aria-label="Cutting board"
    aria-describedby="cutting-keys"
    tabindex="0"
    on.pointerdown={press(event)}
    on.pointermove={
      if @pointer == event.id { workshop.move_stroke(cell_under(event, tray.columns)) }
    }
    on.pointerup={if @pointer == event.id { workshop.finish_stroke() }}
    on.pointercancel={if @pointer == event.id { workshop.cancel_stroke() }}
    on.keydown={steer(event)}
    on.keydown.space.prevent={stroke_to(@cursor)}
    on.keydown.escape={workshop.cancel_stroke()}
  >
    <Carton tray={tray}/>
    for egg in tray.eggs() key egg { <Egg at={egg}/> }
    for piece in workshop.card.pieces() {
      <Lid piece={piece} pose={Pose.as_cut(piece.shape)} class.scrap={piece.is_scrap(tray)}/>
    }

    if workshop.stroke_tip is some(tip) and tray.has(tip) { <Ring at={tip}/> }
    <Ring at={@cursor} class="cursor"/>
    if nudging.offered is some(nudge) {
      for change in nudge.changes { <NudgeMark change={change}/> }
    }
  </Picture>
  <p id="cutting-keys" class="keys">"Arrows move, Shift with an arrow drags, and Space taps."</p>
  <p class="sr-only" aria-live="polite">
    {cursor_summary(@cursor, workshop.card.mark_at(@cursor))}
  </p>
}

fn cursor_summary(cursor: Cell, mark: Int?) -> Text {
  cover = if mark is some(over) { "under {letter(over)}" } else { "bare" }
  "{place_name(cursor)}, {cover}"
}
