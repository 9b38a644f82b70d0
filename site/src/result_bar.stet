// The bar under the panels, which sets the goal and offers hints, and then celebrates a win.
import icons { Icon }
import ./card { Card }
import ./drawing { LoneLid, RoomForLid }
import ./inspection
import ./kit { Piece }
import ./puzzle_screen { puzzle_link }
import ./steady { Steady }
import ./tray { Tray, par_cut }
import ./words { lid_total }
import ./workshop

const goal_title = "Turn every egg green"
const won_title = "Always one egg over!"

// Each part has the same room whatever it shows, so that the hint button stays under the finger.
pub view ResultBar() {
  var hints = 0

  tray = workshop.tray
  lids = par_lids(tray)
  goal = "Then your lids become a daily puzzle. Use just {lid_total(tray.par)} to earn a star."
  (title, message) = if inspection.is_won and workshop.kit is some(kit) {
    (won_title, against_par(kit.lids.size, tray.par))
  } else {
    (goal_title, goal)
  }

  messages = [goal, against_par(tray.par, tray.par), against_par(tray.par + 1, tray.par)]
  labels = List.filled_by(tray.par + 1, shown => "{hint_label(shown, tray.par)}")

  <section class="result" class.won={inspection.is_won} aria-label="Result">
    <hgroup>
      <h2><Steady text={title} room_for={[goal_title, won_title]}/></h2>
      <p><Steady text={message} room_for={messages}/></p>
    </hgroup>
    <div class="hints">
      for i, lid in lids {
        if i < @hints { <LoneLid piece={lid}/> } else { <RoomForLid piece={lid}/> }
      }
    </div>
    <div class="row">
      <button class="ghost" on.click={@hints = (@hints + 1) % (tray.par + 1)}>
        <Icon name={icons.lightbulb}/><Steady text={labels[@hints]} room_for={labels}/>
      </button>
      <div class="onward">
        if inspection.is_won {
          <a class="button primary" href={puzzle_link(workshop.card)}>
            <Icon name={icons.calendar_days}/>"Play or print it"
          </a>
        } else if workshop.best(tray) is some(best) {
          <button class="ghost" on.click={workshop.replace_card(best.card)}>
            <Icon name={icons.history}/>"Back to your best"
          </button>
        }
      </div>
    </div>
  </section>
}

fn against_par(lids: Int, par: Int) -> Text {
  if lids <= par {
    return "You did it with just {lid_total(lids)}, which earns this tray's star."
  }

  "You did it with {lid_total(lids)}. It can be done with {par}, for a star."
}

// The smallest comes first, since it gives away the least.
fn par_lids(tray: Tray) -> List<Piece> {
  card = Card.read(tray, par_cut(tray)) else panic("a par cut fits its tray")
  card.pieces().sorted_by(lid => lid.area())
}

fn hint_label(shown: Int, par: Int) -> Str {
  if shown == 0 {
    "Show a winning lid"
  } else if shown < par {
    "Show another"
  } else {
    "Hide hints"
  }
}
