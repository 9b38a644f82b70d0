// Looks for nudges when it's asked to. A look, or its answer, ends when the cut, the tray, the
// screen or the kept lid changes, and this file watches all four.
import worker
import ./inspection
import ./nudge { Nudge, nudges_for }
import ./workshop

// A look is `unavailable` if the browser couldn't fetch the script that does it.
pub type Answer = offer(nudges: List<Nudge>, shown: Int) | no_nudge | unavailable

pub var answer: Answer? = none

// The mark of a lid that nudges have to leave alone, and the marks that it may be.
pub var kept: Int? = none
pub live keepable = workshop.card.pieces().map(piece => piece.mark)

pub live can_look = inspection.is_finished and inspection.red_count > 0 and not workshop.is_stroking
pub live is_looking = look.running
pub live is_showing = @is_looking or @answer is not none
pub live offered = if @answer is some(:offer(nudges, shown)) { some(nudges[shown]) } else { none }

pub action look() {
  skip if running

  @answer = none
  (card, mark) = (copy workshop.card, copy @kept)
  found =
    await worker.run(() => nudges_for(card, mark) catch _ { panic("only a kit has red eggs") })
  @answer = match found {
    some(nudges) => if nudges.is_empty() { :no_nudge } else { :offer(nudges, 0) }
    none => :unavailable
  }
}

pub fn show_another() {
  if edit @answer is some(:offer(nudges, shown)) { shown = (shown + 1) % nudges.size }
}

pub fn put_away() {
  look.stop()
  @answer = none
}

// A task that watched `kept` could run late, and so stop a look that was asked for after this.
pub fn keep(mark: Int?) {
  if mark != @kept { put_away() }
  @kept = mark
}

fn start_over() {
  put_away()
  @kept = none
}

task put_away_on_new_cut {
  restart on workshop.card

  put_away()
}

task start_over_on_lost_lid {
  run while @kept is some(mark) and not @keepable.has(mark)

  start_over()
}

task start_over_on_new_tray {
  restart on workshop.tray

  start_over()
}

// This draws nothing. The design screen includes it, so that it goes when that screen is left.
pub view StartOverOnLeaving() {
  task wait_to_be_removed {
    on_exit(() => start_over())

    // This never ends, so the task exits only when it's stopped, which is when its view goes.
    await until false
  }
}
