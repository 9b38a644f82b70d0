// Where each egg shows its verdict, and the player points at one as a customer would.
import ./drawing { Carton, Egg, Picture, Ring, cell_under }
import ./grid { Cell }
import ./inspection
import ./keys { arrow_step }
import ./steady { Steady }
import ./survey { Verdict }
import ./words { egg_total, place_name }
import ./workshop

// An egg is chosen by a click or the keys. One that's hovered over only stands in for a while.
pub view VerdictPanel(edit chosen: Cell, edit hovered: Cell?) {
  fn choose(egg: Cell) {
    @hovered = none
    if workshop.tray.has(egg) { @chosen = egg }
  }

  fn steer(event: KeyEvent) {
    next = @chosen.plus(arrow_step(event) else return)
    event.prevent_default()
    choose(next)
  }

  tray = workshop.tray

  <section class="panel" aria-labelledby="verdict-title">
    <h2 id="verdict-title">"Point at an egg"</h2>
    <p class="muted">"The page tries every way to lay your lids, turning and flipping them."</p>
    <div class="board">
      <Picture
        rows={tray.rows}
        columns={tray.columns}
        id="verdict-board"
        class.cheering={inspection.is_won}
        role="application"
        aria-label="Eggs to point at"
        aria-describedby="verdict-keys"
        tabindex="0"
        on.keydown={steer(event)}
        on.pointerup={choose(cell_under(event, tray.columns))}
        on.pointerleave={@hovered = none}
      >
        <Carton tray={tray}/>
        for egg in tray.eggs() key egg {
          <JudgedEgg
            at={egg}
            style.--wave="{egg.row + egg.column}"
            on.pointerenter={@hovered = egg}
          />
        }

        <Ring at={@hovered else @chosen}/>
      </Picture>
      <p id="verdict-keys" class="keys">"Arrows point at another egg."</p>
    </div>
    <p id="verdict-status" role="status">
      <Steady text={tally()} room_for={[room_for_any_tally()]}/>
    </p>
    <ul class="row legend muted">
      <li class="green">"Can be left out"</li>
      <li class="red">"Can't"</li>
      <li class="undecided">"Undecided"</li>
    </ul>
  </section>
}

// The sign repeats the color, for anyone who can't tell red from green.
pub view JudgedEgg(at: Cell, ...g) {
  appearance = appearance_of(inspection.verdict(at))
  <Egg
    at={at}
    class={appearance.name}
    role="img"
    aria-label="{place_name(at)}: {appearance.meaning}"
    ...
  >
    <path class="sign" d={appearance.sign}/>
  </Egg>
}

table Appearance | meaning: Str        | sign: Str {
  green          | "can be left out"   | "M-12 6l9 9l16-19"
  red            | "can't be left out" | "M-10-4l20 20m0-20l-20 20"
  undecided      | "undecided"         | "M-12 7h0m12 0h0m12 0h0"
}

fn appearance_of(verdict: Verdict) -> Appearance {
  match verdict {
    :green(_) => :green
    :red => :red
    :undecided => :undecided
  }
}

fn tally() -> Text {
  count = workshop.tray.egg_count()
  if workshop.kit is none { return "Every egg is undecided until the lids are ready." }
  if not inspection.is_finished { return "Searching…" }
  if inspection.is_won { return "All {egg_total(count)} can be left out!" }
  near_miss(inspection.green_count, inspection.red_count)
}

fn near_miss(green: Int, red: Int) -> Text {
  "{green} of {egg_total(workshop.tray.egg_count())} can be left out. Reshape the lids to free the other {red}."
}

// This is measured, and never shown. A near miss has the longest words, and neither of its counts
// has more digits than the tray's, so a search can't move what's below it as it ends.
fn room_for_any_tally() -> Text {
  largest_count = workshop.tray.egg_count()
  near_miss(largest_count, largest_count)
}
