import ./helpers { at, card_of, kit_of }
import ./tray { Tray }

fn keeps_its_lids(tray: Tray, before: Str, changes: [Change]) -> Bool {
  reshaped(kit_of(tray, before), card_of(tray, before).changed(changes)) is not none
}

fn give(row: Int, column: Int, mark: Int?) -> Change { Change { egg: at(row, column), mark } }

test "each way to change one or two eggs is listed once" {
  card = card_of(:dozen, "AABB-A.BB-ACCC")
  cuts = small_changes(card).map(changes => card.changed(changes).spelled())

  // Each of the 12 eggs can become three other things, and there are 66 pairs of eggs.
  expect cuts.size == 12 * 3 + 66 * 3 * 3 and Set.of(cuts).size == cuts.size
  expect cuts.has("AAAB-A.BB-ACCC") and cuts.has(".ABB-ACBB-ACCC") and not cuts.has(card.spelled())
}

test "an egg may go to another lid, and the bare egg may move" {
  expect keeps_its_lids(:dozen, "AABB-A.BB-ACCC", [give(0, 2, 0)])
  expect keeps_its_lids(:dozen, "AABB-A.BB-ACCC", [give(0, 3, none), give(1, 1, 1)])
}

test "just one egg has to be left bare" {
  expect not keeps_its_lids(:dozen, "AABB-A.BB-ACCC", [give(1, 1, 0)])
  expect not keeps_its_lids(:dozen, "AABB-A.BB-ACCC", [give(0, 3, none)])
}

test "no lid may become a scrap, or be cut in two even if both parts are large enough" {
  expect not keeps_its_lids(:dozen, "AABB-A.BB-ACCC", [give(2, 1, 0)])
  expect not keeps_its_lids(:dozen, "AAA.-AAAB-ABBB", [give(2, 2, 0)])
  expect not keeps_its_lids(:score, "AAAAA-BBACC-BBACC-AAA.C", [give(1, 2, 1)])
}

test "a lid may be parted by one change if the other joins it up again" {
  expect keeps_its_lids(:dozen, "AAAA-A.BB-ABBB", [give(0, 0, none), give(1, 1, 0)])
}
