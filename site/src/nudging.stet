// Looks for nudges when it's asked to, and holds the answer for as long as the cut and the lid to
// keep stay the same.
import worker
import ./inspection
import ./nudge { Nudge, nudges_for }
import ./workshop

// A look is `unavailable` if the browser couldn't fetch the script that does it.
pub type Answer = offer(nudges: List<Nudge>, shown: Int) | no_nudge | unavailable

pub var answer: Answer? = none

pub live can_look = inspection.is_finished and inspection.red_count > 0 and not workshop.is_stroking
pub live is_looking = look.running
pub live is_showing = @is_looking or @answer is not none
pub live offered = if @answer is some(:offer(nudges, shown)) { some(nudges[shown]) } else { none }

// `kept` is the mark of a lid that the nudges have to leave alone.
pub action look(kept: Int?) {
  skip if running

  @answer = none
  card = copy workshop.card
  found =
    await worker.run(() => nudges_for(card, kept) catch _ { panic("only a kit has red eggs") })
  @answer = match found {
    some(nudges) => if nudges.is_empty() { :no_nudge } else { :offer(nudges, 0) }
    none => :unavailable
  }
}

pub fn show_another() {
  if edit @answer is some(:offer(nudges, shown)) { shown = (shown + 1) % nudges.size }
}

pub fn put_away() {
  look.stop()
  @answer = none
}
