// What a look for a nudge has come to, and the buttons that answer it.
import browser
import page
import ./card { Change, letter }
import ./nudge { Nudge }
import ./nudging
import ./steady { lasting_height }
import ./words { egg_total, place_name }
import ./workshop

pub view NudgeBox() {
  // The room outlasts an offer, or Undo and Clear would jump under the pointer. Each tray that's
  // opened has new panels, so it starts with none.
  live height = lasting_height("#nudge", nudging.is_showing)

  // A button that's disabled would drop the focus, as when Undo is pressed while it's there.
  task catch_focus {
    run while not nudging.can_look

    if page.exists("#nudge-me:focus") { focus_in_place("#nudge") }
  }

  fn dismiss() {
    nudging.put_away()
    focus_in_place("#nudge-me")
  }

  <div
    id="nudge"
    style.min-height="{@height.pixels}px"
    role="group"
    aria-label="Nudge"
    tabindex="-1"
  >
    <div id="nudge-status" role="status">
      if nudging.is_looking { <p>"Looking for a nudge…"</p> }
      match nudging.answer {
        some(:offer(nudges, shown)) => {
          <p><strong>"Nudge {shown + 1} of {nudges.size}"</strong></p>
          <p>
            for i, sentence in sentences(nudges[shown]) key i { <span>{sentence}</span> " " }
          </p>
        }
        some(:no_nudge) => <p>{no_nudge_message(nudging.kept)}</p>
        some(:unavailable) => <p>
          "The look couldn't start. Check your connection, and try again."
        </p>
        none => {}
      }
    </div>
    <div class="row">
      if nudging.answer is some(:offer(nudges, shown)) {
        <button class="small primary" on.click={workshop.take_nudge(nudges[shown])}>"Do it"</button>
        <button class="small" disabled={nudges.size == 1} on.click={nudging.show_another()}>
          "Another"
        </button>
      }

      // These are one button, so that a Stop that comes too late still puts the offer away.
      if nudging.is_looking or nudging.answer is some(:offer(_, _)) {
        <button class="small" on.click={dismiss()}>
          if nudging.is_looking { "Stop" } else { "No thanks" }
        </button>
      }
    </div>
  </div>
}

// Window.focus may scroll the page, and so move the board.
pub fn focus_in_place(selector: Str) {
  document.query_selector(selector)?.focus(prevent_scroll: true)
}

// With a lid kept, there may still be a nudge that changes it.
fn no_nudge_message(kept: Int?) -> Text {
  if kept is some(mark) {
    "No change to one or two eggs frees more while you keep {letter(mark)}. Try a bigger change, or keep no lid."
  } else {
    "No change to one or two eggs frees more. Try a bigger change, or cut from another layout."
  }
}

fn sentences(nudge: Nudge) -> List<Text> {
  promise = "Then {nudge.freed} of {egg_total(nudge.cut.tray.egg_count())} can be left out."
  nudge.changes.map(change => instruction(change)) + [promise]
}

fn instruction(change: Change) -> Text {
  place = place_name(change.egg)
  if change.mark is some(mark) { "Give {place} to {letter(mark)}." } else { "Uncover {place}." }
}
