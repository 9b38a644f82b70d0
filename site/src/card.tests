import ./helpers { at, card_of }
import ./kit { Flaw }

test "a piece grows only to eggs that are beside it, and on the tray" {
  var card = Card(:dozen)
  mark = card.begin(at(0, 0))
  for egg in [at(0, 1), at(1, 2), at(-1, 0), at(1, 1)] { card.grow(mark, egg) }
  expect card.spelled() == "AA..-.A..-...."
}

test "when a piece is cut in two, the larger part keeps its letter" {
  var card = card_of(:dozen, "AAAA-.B..-....")
  card.grow(1, at(0, 1))
  expect card.spelled() == "CBAA-.B..-...."
}

test "taps build up a scrap until it's a lid, and then begin another" {
  var card = Card(:dozen)
  for column in 0..4 { card.toggle(at(0, column)) }
  expect card.spelled() == "AAAB-....-...."
  card.toggle(at(0, 0))
  expect card.spelled() == ".AAB-....-...."
}

test "a card says why it isn't a kit" {
  expect card_of(:dozen, "AAAA-BBBB-....").kit() fails Flaw.too_many_bare(4)
  expect card_of(:dozen, "AAAA-BBBB-CCCC").kit() fails Flaw.none_bare
  expect card_of(:dozen, "AAAA-BBBB-BCC.").kit() fails Flaw.scrap(Piece { mark: 2, .. })
  expect card_of(:dozen, "AAAA-BBBB-CCC.").kit().lids.map(lid => lid.area()) == [4, 4, 3]
}

test "a spelling that doesn't fit the tray is refused" {
  for spelling in ["", "AAAA-AAAA", "AAAA-AAAA-AAA", "AAAA-AAAA-AAA?", "AAAA-AAAA-AAé"] {
    expect Card.read(:dozen, spelling) is none
  }
}

test "a letter that's spelled in two places becomes two pieces" {
  expect card_of(:dozen, "A.AA-....-....").spelled() == "B.AA-....-...."
}

type Edit = toggle(egg: u8) | stroke(from: u8, to: u8)

fn Card.apply(edit self, change: Edit) {
  eggs = @tray.eggs()
  match change {
    :toggle(egg) => @toggle(eggs[egg % eggs.size])
    :stroke(from, to) => {
      start = eggs[from % eggs.size]
      mark = @begin(start)
      for egg in start.path_to(eggs[to % eggs.size]) { @grow(mark, egg) }
    }
  }
}

test "after any edits, each letter is one piece, and the card reads back" (
  tray: Tray,
  changes: List<Edit>,
) {
  var card = Card(tray)
  for change in changes { card.apply(change) }
  pieces = card.pieces()
  expect Set.of(pieces.map(piece => piece.mark)).size == pieces.size
  expect pieces.sum(piece => piece.area())
    == tray.eggs().count(egg => card.mark_at(egg) is not none)
  expect Card.read(tray, card.spelled()) == card
}

test "pieces come in the order of their letters" {
  expect card_of(:dozen, "CCAA-DD.B-....").pieces().map(piece => letter(piece.mark))
    == ["A", "B", "C", "D"]
}

test "there are letters enough for a piece on every egg of the largest tray" {
  card = card_of(:flat, "ABABAB-BABABA-ABABAB-BABABA-ABABAB")
  expect Set.of(card.pieces().map(piece => letter(piece.mark))).size == 30
  expect Card.read(:flat, card.spelled()) == card
}
