import ./helpers { at, kit_of, random_card, spell }

// Draws the tray, with o for an egg that can be left out and x for one that can't.
fn outcome(kit: Kit) -> Text {
  packer = Packer(kit)
  spell(kit.tray, egg => if packer.pack(egg) is none { "x" } else { "o" })
}

test "one big lid can only be turned, so it frees just the eggs that mirror its gap" {
  expect outcome(kit_of(:dozen, ".AAA-AAAA-AAAA")) == "oxxo-xxxx-oxxo"
  expect outcome(kit_of(:dozen, "AAAA-A.AA-AAAA")) == "xxxx-xoox-xxxx"
  expect outcome(kit_of(:square, "A.AA-AAAA-AAAA-AAAA")) == "xoox-oxxo-oxxo-xoox"
}

// This is a classic: straight threes cover a 5 by 5 board only if the center is left out.
test "four blocks that are made of straight threes free only the center" {
  expect outcome(kit_of(:crate, "AAABB-AAABB-CC.BB-CCDDD-CCDDD")) == "xxxxx-xxxxx-xxoxx-xxxxx-xxxxx"
}

// These took the most steps in a sample of the largest tray's sets. A separate program gave the
// answer.
test "five lids on the largest tray" {
  expect outcome(kit_of(:flat, "AACCCC-ABCCCE-AB.EEE-ABDEEE-BBDDDD"))
    == "oooooo-xoooox-oxooxo-xoooox-oooooo"
}

// The plain way: each lid in turn is slid to every place, after each of its turns and flips.
fn can_cover(bare: Set<Cell>, lids: [List<Cell>]) -> Bool {
  [first, ..] = lids else return bare.is_empty()
  var cells = copy first
  for round in 0..8 {
    cells = cells.map(cell => if round == 4 {
      at(cell.row, -cell.column)
    } else {
      at(cell.column, -cell.row)
    })

    for target in bare {
      moved = cells.map(
        cell => at(
          cell.row - cells[0].row + target.row,
          cell.column - cells[0].column + target.column,
        )
      )
      if not moved.all(cell => bare.has(cell)) { continue }
      if can_cover(Set.of(bare.keys().filter(cell => not moved.has(cell))), lids[1..]) {
        return true
      }
    }
  }

  false
}

test "the search agrees with the plain way, however the card is cut" (seed: u32) {
  tray: Tray = if seed % 2 == 0 { :dozen } else { :square }
  kit = random_card(tray, seed).kit()
  packer = Packer(kit)
  lids = kit.lids.map(lid => lid.shape.cells).sorted_by(cells => -cells.size)
  for spare in tray.eggs() {
    bare = Set.of(tray.eggs().filter(egg => egg != spare))
    expect (packer.pack(spare) is not none) == can_cover(bare, lids)
  }
}
