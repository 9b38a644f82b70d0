const two_lids = "AAAA-A.BB-ABBB"
const three_lids = "AAAB-C.BB-CCCB"

fn win_of(spelling: Str) -> Win {
  Win.read(:dozen, spelling) else panic("{spelling} doesn't win")
}

fn Notebook.best_cut(self, tray: Tray) -> Text? { @best(tray).map(win => win.card.spelled()) }

test "a win with more lids doesn't replace the best" {
  var notebook = Notebook {}
  for spelling in [three_lids, two_lids, three_lids] { notebook.keep_win(win_of(spelling)) }
  expect notebook.best_cut(:dozen) == two_lids and notebook.best(:square) is none
}

test "of two wins with as many lids, the later is kept" {
  var notebook = Notebook {}
  for spelling in [two_lids, "ABBB-A.BB-AAAA"] { notebook.keep_win(win_of(spelling)) }
  expect notebook.best_cut(:dozen) == "ABBB-A.BB-AAAA"
}

test "a saved best that doesn't win is ignored, and doesn't keep out one that does" {
  // A scrap, a blank card, lids that miss some eggs, and another tray's win.
  for spelling in ["A...-....-....", "....-....-....", ".AAA-AAAA-AAAA", "AAAA-A.BB-ABBB-ABBB"] {
    var notebook = Notebook {}
    notebook.best_cuts["dozen"] = spelling
    expect notebook.best(:dozen) is none
    notebook.keep_win(win_of(three_lids))
    expect notebook.best_cut(:dozen) == three_lids
  }
}

test "a damaged entry reads as a blank card on the first tray" {
  var notebook = Notebook { open_tray: "gross" }
  notebook.drafts["dozen"] = "AA"
  expect notebook.draft(notebook.tray()) == Card(:dozen)
}
