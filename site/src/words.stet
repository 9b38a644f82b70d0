// Sentences and names that the views share.
import ./card { Card, letter }
import ./grid { Cell }
import ./kit { Flaw }

pub fn place_name(egg: Cell) -> Text { "row {egg.row + 1}, column {egg.column + 1}" }

pub fn egg_total(count: Int) -> Text { count.with_noun("egg", "eggs") }

pub fn lid_total(count: Int) -> Text { count.with_noun("lid", "lids") }

// Says what the lids come to, or else what has to be mended before they can be tried.
pub fn card_summary(card: Card) -> Text {
  if card.is_blank() {
    return "Drag across {card.tray.min_lid} or more eggs to cut your first lid."
  }

  kit = card.kit() catch flaw { return advice(flaw, card.tray.min_lid) }
  areas = kit.lids.map(lid => "{lid.area()}").join(" + ")
  "{lid_total(kit.lids.size)} over {areas} eggs, and one egg over."
}

fn advice(flaw: Flaw, min_lid: Int) -> Text {
  match flaw {
    :too_many_bare(count) =>
      "Cover {(count - 1).with_noun("more egg", "more eggs")}, so that just one is bare."
    :none_bare => "One egg has to stay bare. Tap any egg to uncover it."
    :scrap(piece) => "Piece {letter(piece.mark)} is too small: it covers {egg_total(piece.area())}, and a lid needs {min_lid}."
  }
}
