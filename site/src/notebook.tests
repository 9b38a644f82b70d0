import ./helpers { card_of }

const two_lids = "AAAA-A.BB-ABBB"
const three_lids = "AAAB-C.BB-CCCB"

fn win_of(spelling: Str) -> Win {
  Win.read(:dozen, spelling) else panic("{spelling} doesn't win")
}

fn Notebook.best_cut(self, tray: Tray) -> Text? { @best(tray).map(win => win.card.spelled()) }

test "a win with more lids doesn't replace the best" {
  var notebook = Notebook {}
  for spelling in [three_lids, two_lids, three_lids] { notebook.add_win(win_of(spelling)) }
  expect notebook.best_cut(:dozen) == two_lids and notebook.best(:square) is none
}

test "of two wins with as many lids, the later is the best" {
  var notebook = Notebook {}
  for spelling in [two_lids, "ABBB-A.BB-AAAA"] { notebook.add_win(win_of(spelling)) }
  expect notebook.best_cut(:dozen) == "ABBB-A.BB-AAAA"
}

test "a saved best that doesn't win is ignored, and doesn't keep out one that does" {
  // A scrap, a blank card, lids that miss some eggs, and another tray's win.
  for spelling in ["A...-....-....", "....-....-....", ".AAA-AAAA-AAAA", "AAAA-A.BB-ABBB-ABBB"] {
    var notebook = Notebook {}
    notebook.texts[:best(:dozen)] = spelling
    expect notebook.best(:dozen) is none
    notebook.add_win(win_of(three_lids))
    expect notebook.best_cut(:dozen) == three_lids
  }
}

test "a damaged entry reads as a blank card on the first tray" {
  var notebook = Notebook {}
  notebook.texts[:open_tray] = "gross"
  notebook.texts[:cut(:dozen)] = "AA"
  expect notebook.cut(notebook.open_tray()) == Card(:dozen)
}

// A win on each tray, and on the smallest and the largest one with more lids too.
pub table Winner       | tray: Tray | lids: Int | spelling: Str {
  dozen                | :dozen     | 2         | "AAAA-A.BB-ABBB"
  dozen_in_three       | :dozen     | 3         | "AAAB-C.BB-CCCB"
  dozen_in_three_again | :dozen     | 3         | "AABB-A.BB-CCCC"
  fifteen              | :fifteen   | 3         | "AAAAA-AB.CC-BBCCC"
  square               | :square    | 2         | "AAAA-A.BB-ABBB-ABBB"
  score                | :score     | 3         | "AAAAA-AB.CC-BBCCC-BBCCC"
  crate                | :crate     | 3         | "AAAAA-AAAAA-AB.CC-ABCCC-ABBBB"
  flat                 | :flat      | 3         | "ABBCCC-ABBCCC-AB.CCC-ACCCCC-ACCCCC"
  flat_in_five         | :flat      | 5         | "ECCCCC-ECCDDD-E.ABBD-EAABBD-EAAABD"
}

pub type Winners = List<Winner> where it.size <= 8

// Expects what a player should find after cutting each of these in turn.
pub fn expect_last_and_best(notebook: Notebook, winners: Winners) {
  for tray in Tray.all {
    own = winners.filter(winner => winner.tray == tray)
    best = own.last_where(winner => own.all(other => winner.lids <= other.lids))
    expect notebook.only_bests().best_cut(tray) == best.map(winner => "{winner.spelling}")
    if own.last() is some(last) { expect notebook.cut(tray).spelled() == last.spelling }
  }
}

test "after any wins, each tray's last cut and its best come back from the saved entries" (
  winners: Winners,
) {
  var notebook = Notebook(), entries = Map<Entry, Text>()
  for winner in winners {
    card = card_of(winner.tray, winner.spelling)
    before = copy notebook
    notebook.set_cut(card)
    notebook.add_win(Win.of(card) else panic("{winner.name} doesn't win"))
    for entry, text in notebook.changes_since(before) { entries[entry] = text }
  }

  expect_last_and_best(Notebook().with_changes(entries), winners)
}
