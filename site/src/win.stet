// A cut that has been searched and found to win. Only this file can make one, so whatever takes a
// Win can't be given a cut that's merely said to be one.
import ./card { Card }
import ./packing { frees_every_egg }
import ./puzzle { Puzzle }
import ./tray { Tray }

pub type Win { pub readonly card: Card, pub readonly puzzle: Puzzle }
  claim @puzzle.kit.tray == @card.tray and @card.is_cut_into(@puzzle.kit.lids)

pub fn Win.of(card: Card) -> Win? {
  claim if result is some(win) { identical(win.card, card) }
  claim if card.kit() returns kit { (result is not none) == frees_every_egg(kit) }

  kit = card.kit() catch _ { return none }
  Win { card, puzzle: try Puzzle.of(kit) }
}

// Anyone can write an address or change what's saved, so a spelling is always searched again.
pub fn Win.read(tray: Tray, spelling: Str) -> Win? {
  claim terminates
  claim if result is some(win) {
    win.card.tray == tray and Card.read(tray, spelling) == win.card
  }

  claim if Card.read(tray, spelling) is some(card) and card.kit() returns kit {
    (result is not none) == frees_every_egg(kit)
  }

  Win.of(try Card.read(tray, spelling))
}

pub fn Win.lid_count(self) -> Size { @puzzle.kit.lids.size }
