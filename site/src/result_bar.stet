// The bar under the panels, which sets the goal and offers hints, and then celebrates a win.
import icons { Icon }
import ./hints { HintButton, HintLids }
import ./inspection
import ./puzzle_screen { puzzle_link }
import ./steady { Steady }
import ./words { lid_total }
import ./workshop

// Each part has the same room whatever it shows, so that the hint button stays under the finger.
pub view ResultBar() {
  var hints_shown = 0

  <section class="result" class.won={inspection.is_won} aria-label="Result">
    <Headline/>
    <HintLids tray={workshop.tray} shown={@hints_shown}/>
    <div class="row">
      <HintButton tray={workshop.tray} shown={edit @hints_shown}/>
      <Onward/>
    </div>
  </section>
}

view Headline() {
  par = workshop.tray.par
  now = if inspection.is_won and workshop.kit is some(kit) {
    praise(kit.lids.size, par)
  } else {
    goal(par)
  }

  each_kind = [goal(par), praise(par, par), praise(par + 1, par)]

  <hgroup>
    <h2><Steady text={now.title} room_for={each_kind.map(it => copy it.title)}/></h2>
    <p><Steady text={now.message} room_for={each_kind.map(it => copy it.message)}/></p>
  </hgroup>
}

view Onward() {
  <div class="onward">
    if inspection.is_won {
      <a class="button primary" href={puzzle_link(workshop.card)}>
        <Icon name={icons.calendar_days}/>"Play or print it"
      </a>
    } else if workshop.best(workshop.tray) is some(best) {
      <button class="ghost" on.click={workshop.replace_card(best.card)}>
        <Icon name={icons.history}/>"Back to your best"
      </button>
    }
  </div>
}

data Wording { title: Text, message: Text }

fn goal(par: Int) -> Wording {
  Wording {
    title: "Turn every egg green",
    message: "Then your lids become a daily puzzle. Use just {lid_total(par)} to earn a star.",
  }
}

fn praise(lids: Int, par: Int) -> Wording {
  message = if lids <= par {
    "You did it with just {lid_total(lids)}, which earns this tray's star."
  } else {
    "You did it with {lid_total(lids)}. It can be done with {par}, for a star."
  }

  Wording { title: "Always one egg over!", message }
}
