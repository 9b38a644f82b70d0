// The state of the player's design.
import ./card { Card }
import ./drafts { Drafts }
import ./grid { Cell }
import ./kit { Kit }
import ./nudge { Nudge }
import ./saves { saved_notebook }
import ./stroke { Stroke }
import ./tray { Tray }
import ./win { Win }

live saved = saved_notebook(on.outside_change: follow_other_tab())
live notebook = @saved.value
pub live has_save_failed = @saved.has_failed

// Reading a best cut takes a search, so these don't follow the cuts, which change at each stroke.
live bests = @notebook.only_bests()
live best_wins = Tray.all.filter_map(tray => @bests.best(tray))

// Each tab has its own open tray. The saved one only says where to start.
pub var tray = @notebook.open_tray()
var drafts = Drafts(@notebook)
var stroke: Stroke? = none

// After a crash, the cuts that the page starts with may be old ones, which mustn't be built on.
pub var is_open = false

task open_when_ready {
  await until @saved.is_ready
  @tray = @notebook.open_tray()
  @is_open = true
}

// The cut without any stroke that's under way. This is the one that's saved.
live settled_card = @drafts.on(@tray).card

pub live card = if @stroke is some(stroke) { stroke.card } else { @settled_card }
pub live kit = kit_on(@card)
pub live is_stroking = @stroke is not none
pub live is_card_settled = @card == @settled_card
pub live stroke_tip = @stroke?.tip
pub live can_undo = @drafts.on(@tray).history.can_undo()
pub live can_redo = @drafts.on(@tray).history.can_redo()

pub fn best(tray: Tray) -> Win? { @best_wins.first_where(win => win.card.tray == tray) }

fn kit_on(card: Card) -> Kit? {
  card.kit() catch _ { none }
}

// Another tab may have opened some other tray since. The next visit starts where the last cut was.
fn save_cut_and_tray() {
  cut = copy @settled_card
  @saved.change(it => {
    it.set_cut(cut)
    it.set_open_tray(cut.tray)
  })
}

// If another tab has changed the cut meanwhile, it may have a later win too.
pub fn save_win(win: Win) {
  @saved.change(it => if it.cut(win.card.tray) == win.card { it.add_win(win) })
}

pub fn open_tray(tray: Tray) {
  if tray == @tray { return }
  @saved.change(it => it.set_open_tray(tray))
  @stroke = none
  @tray = tray
}

// The notebook has all of this tab's own cuts, even those that couldn't be saved.
fn follow_other_tab() {
  if @notebook.cut(@tray) != @settled_card { @stroke = none }
  for each_tray in Tray.all { @drafts.follow(@notebook.cut(each_tray)) }
}

// Another tab may have made a cut that this one hasn't heard of yet, which neither Undo nor a nudge
// may wipe out.
fn begin_change() {
  @stroke = none
  @saved.sync()
}

// Makes a change as one step, which Undo takes back.
pub fn replace_card(changed: Card) {
  begin_change()
  if @drafts.replace(changed) { save_cut_and_tray() }
}

pub fn clear() { replace_card(Card(@tray)) }

pub fn take_nudge(nudge: Nudge) {
  begin_change()
  if @drafts.take_nudge(nudge) { save_cut_and_tray() }
}

pub fn undo_change() {
  begin_change()
  if @drafts.undo(@tray) { save_cut_and_tray() }
}

pub fn redo_change() {
  begin_change()
  if @drafts.redo(@tray) { save_cut_and_tray() }
}

pub fn start_stroke(egg: Cell) { @stroke = Stroke(@settled_card, egg) }

pub fn move_stroke(cell: Cell) {
  if @stroke_tip == cell { return }
  if edit @stroke is some(stroke) { stroke.move_to(cell) }
}

pub fn finish_stroke() {
  if @stroke is some(stroke) { replace_card(stroke.outcome()) }
}

pub fn cancel_stroke() { @stroke = none }
