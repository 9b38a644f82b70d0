import ./helpers { card_of }

// The first cut has a lid of just the minimum. In the second, that lid has lost an egg.
const cuts_at_the_limit: List<(Tray, Text, Text)> = [
  (:dozen, "AAAB-BBBB-BBB.", "AABB-BBBB-BBB."),
  (:fifteen, "AAABB-BBBBB-BBBB.", "AABBB-BBBBB-BBBB."),
  (:square, "AAAA-BBBB-BBBB-BBB.", "AAAB-BBBB-BBBB-BBB."),
  (:score, "AAAAB-BBBBB-BBBBB-BBBB.", "AAABB-BBBBB-BBBBB-BBBB."),
  (:crate, "AAAAA-BBBBB-BBBBB-BBBBB-BBBB.", "AAAAB-BBBBB-BBBBB-BBBBB-BBBB."),
  (:flat, "AAAAAB-BBBBBB-BBBBBB-BBBBBB-BBBBB.", "AAAABB-BBBBBB-BBBBBB-BBBBBB-BBBBB."),
]

test "on every tray, a lid of the minimum size is accepted, and one egg less is a scrap" {
  expect cuts_at_the_limit.map(cuts => cuts.0) == Tray.all
  for (tray, enough, too_small) in cuts_at_the_limit {
    expect card_of(tray, enough).kit().lids.size == 2
    expect card_of(tray, too_small).kit() fails Flaw.scrap(Piece { mark: 0, .. })
  }
}
