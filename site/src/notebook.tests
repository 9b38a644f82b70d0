import ./helpers { card_of }

test "a win with more lids doesn't replace the best" {
  (two, three) = (card_of(:dozen, "AAAA-A.BB-ABBB"), card_of(:dozen, "AAAB-C.BB-CCCB"))
  var notebook = Notebook {}
  for card in [three, two, three] { notebook.keep_win(card) }
  expect notebook.best(:dozen) == two and notebook.best(:square) is none
}

test "a damaged entry reads as a blank card on the first tray" {
  var notebook = Notebook { open_tray: "gross" }
  notebook.drafts["dozen"] = "AA"
  expect notebook.draft(notebook.tray()) == Card(:dozen)
}
