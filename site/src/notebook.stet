// What the page remembers between visits.
import json { Json }
import ./card { Card }
import ./tray { Tray }

// The first tray starts with a near miss, which shows the idea better than a blank card would.
const first_cut = "AABB-A.BB-ACCC"

// Each map goes from a tray's name to a card's spelling. Whatever can't be read is left blank.
pub data Notebook {
  open_tray: Text = "",
  drafts: Map<Text, Text> = Map(),
  best_cuts: Map<Text, Text> = Map(),
}

Notebook is Json

pub fn Notebook.tray(self) -> Tray { Tray.from_name(@open_tray) else :dozen }

pub fn Notebook.draft(self, tray: Tray) -> Card {
  spelling = @drafts.get(tray.name) else (if tray == :dozen { first_cut } else { "" })
  Card.read(tray, spelling) else Card(tray)
}

pub fn Notebook.keep_draft(edit self, card: Card) {
  @open_tray = card.tray.name
  @drafts[card.tray.name] = card.spelled()
}

// The winning cut with the fewest lids.
pub fn Notebook.best(self, tray: Tray) -> Card? { Card.read(tray, try @best_cuts.get(tray.name)) }

// Of two wins with as many lids, the later is kept.
pub fn Notebook.keep_win(edit self, card: Card) {
  if @best(card.tray) is some(best) and best.pieces().size < card.pieces().size { return }
  @best_cuts[card.tray.name] = card.spelled()
}
