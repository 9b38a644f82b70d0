// The hints, which show a winning set one lid at a time. Both views take the same room however many
// are shown, so that the button stays under the finger.
import icons { Icon }
import ./card { Card }
import ./drawing { LoneLid }
import ./kit { Piece }
import ./steady { Steady }
import ./tray { Tray, par_cut }

pub view HintLids(tray: Tray, shown: Int) {
  <div class="hints">
    for i, lid in par_lids(tray) { <LoneLid piece={lid} is_blank={i >= shown}/> }
  </div>
}

pub view HintButton(tray: Tray, edit shown: Int) {
  labels = List.filled_by(tray.par + 1, count => "{hint_label(count, tray.par)}")

  <button class="ghost" on.click={@shown = (@shown + 1) % (tray.par + 1)}>
    <Icon name={icons.lightbulb}/><Steady text={labels[@shown]} room_for={labels}/>
  </button>
}

// The smallest comes first, since it gives away the least.
fn par_lids(tray: Tray) -> List<Piece> {
  card = Card.read(tray, par_cut(tray)) else panic("a par cut fits its tray")
  card.pieces().sorted_by(lid => lid.area())
}

fn hint_label(shown: Int, par: Int) -> Str {
  if shown == 0 {
    "Show a winning lid"
  } else if shown < par {
    "Show another"
  } else {
    "Hide hints"
  }
}
