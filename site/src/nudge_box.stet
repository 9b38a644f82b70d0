// What a look for a nudge has come to, and the buttons that answer it.
import ./card { Change, letter }
import ./nudge { Nudge }
import ./nudging
import ./words { egg_total, place_name }
import ./workshop

pub view NudgeBox() {
  var is_roomy = false

  // The room is kept after an offer has gone. Giving it back would shorten the page, and if that's
  // scrolled to its end, the board would slide.
  task make_room {
    run while nudging.is_looking

    @is_roomy = true
  }

  // A card includes its tray, and the view goes with its screen.
  task go_stale {
    restart on workshop.card

    on_exit(() => nudging.put_away())
    await until false
  }

  <div id="nudge" class.roomy={@is_roomy} role="group" aria-label="Nudge">
    <div id="nudge-status" role="status">
      if nudging.is_looking { <p>"Looking for a nudge…"</p> }
      match nudging.answer {
        some(:offer(nudges, shown)) => {
          <p><strong>"Nudge {shown + 1} of {nudges.size}"</strong></p>
          <p>
            for i, sentence in sentences(nudges[shown]) key i { <span>{sentence}</span> " " }
          </p>
        }
        some(:no_nudge) => <p>
          "No change to one or two eggs frees more. Try a bigger change, or cut from another layout."
        </p>
        some(:unavailable) => <p>
          "The look couldn't start. Check your connection, and try again."
        </p>
        none => {}
      }
    </div>
    <div class="row">
      if nudging.answer is some(:offer(nudges, shown)) {
        <button class="small primary" on.click={workshop.take_nudge(nudges[shown])}>"Do it"</button>
        <button class="small" disabled={nudges.size == 1} on.click={nudging.show_another()}>
          "Another"
        </button>
      }

      // These are one button, so that a Stop that comes too late still puts the offer away.
      if nudging.is_looking or nudging.answer is some(:offer(_, _)) {
        <button class="small" on.click={nudging.put_away()}>
          if nudging.is_looking { "Stop" } else { "No thanks" }
        </button>
      }
    </div>
  </div>
}

fn sentences(nudge: Nudge) -> List<Text> {
  promise = "Then {nudge.freed} of {egg_total(nudge.cut.tray.egg_count())} can be left out."
  nudge.changes.map(change => instruction(change)) + [promise]
}

fn instruction(change: Change) -> Text {
  place = place_name(change.egg)
  if change.mark is some(mark) { "Give {place} to {letter(mark)}." } else { "Uncover {place}." }
}
