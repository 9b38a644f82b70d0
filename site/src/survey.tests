import ./helpers { at, kit_of }

test "an egg is undecided until its own search is over" {
  kit = kit_of(:dozen, ".AAA-AAAA-AAAA")
  var survey = Survey(kit)
  expect survey.verdict(kit, at(0, 0)) is :undecided
  survey.decide(at(0, 0))
  survey.decide(at(0, 1))
  expect survey.verdict(kit, at(0, 0)) is :green(_)
  expect survey.verdict(kit, at(0, 1)) is :red
  expect survey.verdict(kit, at(0, 2)) is :undecided
}

test "a verdict doesn't carry over to other lids" {
  var survey = Survey(kit_of(:dozen, ".AAA-AAAA-AAAA"))
  survey.decide(at(0, 0))
  expect survey.verdict(kit_of(:dozen, "A.AA-AAAA-AAAA"), at(0, 0)) is :undecided
}

test "a set has won only once its last egg is green" {
  kit = kit_of(:dozen, "AAAA-A.BB-ABBB")
  var survey = Survey(kit)
  for egg in kit.tray.eggs() {
    expect not survey.is_won(kit)
    survey.decide(egg)
  }

  expect survey.is_won(kit) and not survey.is_won(kit_of(:dozen, ".AAA-AAAA-AAAA"))
}
