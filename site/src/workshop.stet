// The state of the player's design.
import extra/undo
import ./card { Card }
import ./grid { Cell }
import ./kit { Kit }
import ./stroke { Stroke }

var kept_card = Card.read(:dozen, "AABB-A.BB-ACCC") else Card(:dozen)
var stroke: Stroke? = none
var history = undo.History<Card>.new()

pub live card = if @stroke is some(stroke) { stroke.card } else { @kept_card }
pub live tray = @card.tray
pub live kit = kit_on(@card)
pub live stroke_tip = @stroke?.tip
pub live can_undo = @history.can_undo()
pub live can_redo = @history.can_redo()

fn kit_on(card: Card) -> Kit? {
  card.kit() catch _ { none }
}

// Makes a change as one step, which Undo takes back.
pub fn replace_card(changed: Card) {
  @stroke = none
  if changed == @kept_card { return }
  @history.record(@kept_card)
  @kept_card = changed
}

pub fn clear() { replace_card(Card(@tray)) }

pub fn undo_change() {
  @stroke = none
  @history.undo(edit @kept_card)
}

pub fn redo_change() {
  @stroke = none
  @history.redo(edit @kept_card)
}

pub fn start_stroke(egg: Cell) { @stroke = Stroke(@kept_card, egg) }

pub fn move_stroke(cell: Cell) {
  if @stroke_tip == cell { return }
  if edit @stroke is some(stroke) { stroke.move_to(cell) }
}

pub fn finish_stroke() {
  if @stroke is some(stroke) { replace_card(stroke.outcome()) }
}

pub fn cancel_stroke() { @stroke = none }
