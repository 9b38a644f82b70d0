// The bar under the panels, which sets the goal and offers hints, and then celebrates a win.
import icons { Icon }
import ./card { Card }
import ./drawing { LoneLid }
import ./inspection
import ./kit { Piece }
import ./puzzle_screen { puzzle_link }
import ./tray { Tray, par_cut }
import ./words { lid_total }
import ./workshop

pub view ResultBar() {
  var hints = 0

  tray = workshop.tray

  <section class="result" class.won={inspection.is_won} aria-label="Result">
    if inspection.is_won and workshop.kit is some(kit) {
      <hgroup>
        <h2>"Always one egg over!"</h2>
        <p>{against_par(kit.lids.size, tray.par)}</p>
      </hgroup>
    } else {
      <hgroup>
        <h2>"Turn every egg green"</h2>
        <p>
          "Then your lids become a daily puzzle. Use just {lid_total(tray.par)} to earn a star."
        </p>
      </hgroup>
    }

    <div class="hints">
      for lid in par_lids(tray)[..@hints] { <LoneLid piece={lid}/> }
    </div>
    <div class="row">
      if workshop.best(tray) is some(best) and not inspection.is_won {
        <button class="ghost" on.click={workshop.replace_card(best.card)}>
          <Icon name={icons.history}/>"Back to your best"
        </button>
      }

      <button class="ghost" on.click={@hints = (@hints + 1) % (tray.par + 1)}>
        <Icon name={icons.lightbulb}/>{hint_label(@hints, tray.par)}
      </button>
      if inspection.is_won {
        <a class="button primary" href={puzzle_link(workshop.card)}>
          <Icon name={icons.calendar_days}/>"Play or print it"
        </a>
      }
    </div>
  </section>
}

fn against_par(lids: Int, par: Int) -> Text {
  if lids <= par {
    return "You did it with just {lid_total(lids)}, which earns this tray's star."
  }

  "You did it with {lid_total(lids)}. It can be done with {par}, for a star."
}

// The smallest comes first, since it gives away the least.
fn par_lids(tray: Tray) -> List<Piece> {
  card = Card.read(tray, par_cut(tray)) else panic("a par cut fits its tray")
  card.pieces().sorted_by(lid => lid.area())
}

fn hint_label(shown: Int, par: Int) -> Str {
  if shown == 0 {
    "Show a winning lid"
  } else if shown < par {
    "Show another"
  } else {
    "Hide hints"
  }
}
