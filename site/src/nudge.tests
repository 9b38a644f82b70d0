import ./helpers { card_of, kit_of, random_card }
import ./tray { Tray }

fn listed(tray: Tray, spelling: Str, kept: Int? = none) -> List<Text> {
  nudges = nudges_for(card_of(tray, spelling), kept) catch _ { panic("{spelling} isn't a kit") }
  nudges.map(nudge => "{nudge.cut.spelled()} {nudge.freed}")
}

test "of the nudges that free as many eggs, those that change one come first" {
  nudges = listed(:dozen, "AABB-A.BB-ACCC")
  expect nudges.size == 21 and nudges[..2] == ["AAAB-A.BB-ACCC 12", "AABB-A.BB-CCCC 12"]
}

test "the nudge that frees the most comes first, and may move the bare egg" {
  expect listed(:fifteen, "AABCC-A.BCC-AABBC")
    == ["AABCC-AABCC-AAB.C 13", "AABCC-A.BCC-BBBBC 12", "BBBCC-A.BCC-AABBC 12"]
}

test "a cut has no nudge if it has won, or if only breaking a lid would help" {
  expect listed(:dozen, "AAAA-A.BB-ABBB").is_empty()
  expect listed(:dozen, "AAA.-AAAB-ABBB").is_empty()
  expect listed(:score, "AAAAA-BBACC-BBACC-AAA.C").is_empty()
}

test "a cut of one lid is nudged by moving its bare egg" {
  expect listed(:dozen, "AAAA-A.AA-AAAA")[..2] == [".AAA-AAAA-AAAA 4", "A.AA-AAAA-AAAA 4"]
}

test "a kept lid neither gains nor loses an egg" {
  with_kept = [0, 1, 2].map(mark => listed(:dozen, "AABB-A.BB-ACCC", mark))
  expect with_kept.map(nudges => nudges.size) == [7, 1, 9]
  expect with_kept[0][1] == "AA.B-ACBB-ACCC 12"
  expect with_kept[1][0] == "AABB-A.BB-CCCC 12"
  expect with_kept[2][0] == "AAAB-A.BB-ACCC 12"
}

test "a cut has no nudge if its only lid is kept" {
  expect listed(:dozen, "AAAA-A.AA-AAAA", 0).is_empty()
}

// The plain way works on spellings, in which a dash comes between two rows.
fn is_one_lid(tray: Tray, spelling: [u8], letter: u8) -> Bool {
  var reached: List<Int> = [spelling.find(letter) else return false]
  for _ in spelling {
    for place, symbol in spelling {
      is_beside = reached.any(other => [1, tray.columns + 1].has((other - place).abs()))
      if symbol == letter and is_beside and not reached.has(place) { reached.push(place) }
    }
  }

  reached.size == spelling.count(symbol => symbol == letter) and reached.size >= tray.min_lid
}

fn green_count(tray: Tray, spelling: Str) -> Int {
  packer = Packer(kit_of(tray, spelling))
  tray.eggs().count(egg => packer.pack(egg) is not none)
}

fn plainly_listed(tray: Tray, spelling: Str) -> List<Text> {
  symbols = Set.of(spelling.bytes.filter(symbol => symbol != '-')).keys()
  var cuts = Set<List<u8>>.of([spelling.bytes])
  for _ in 0..2 {
    for cut in cuts.keys() {
      for place in 0..cut.size {
        if cut[place] == '-' { continue }
        for symbol in symbols { cuts.add(concat([cut[..place], [symbol], cut[place + 1..]])) }
      }
    }
  }

  now = green_count(tray, spelling)
  var found = List<(Int, Int, Text)>()
  for cut in cuts {
    if cut.count(symbol => symbol == '.') != 1 { continue }
    if not symbols.all(symbol => symbol == '.' or is_one_lid(tray, cut, symbol)) { continue }
    green = green_count(tray, cut.utf8_lossy())
    changed = List.filled_by(cut.size, place => cut[place] != spelling[place]).count(it => it)
    if green > now { found.push((-green, changed, cut.utf8_lossy())) }
  }

  found.sorted().map(it => "{it.2} {-it.0}")
}

fn places(spelling: [u8], letter: u8) -> List<Bool> { spelling.map(symbol => symbol == letter) }

test "the nudges agree with the plain way, however the card is cut and whichever lid is kept" (
  seed: u32,
) {
  set_time_limit(2m)
  tray = [Tray.dozen, :fifteen, :square][seed % 3]

  // A digit is the last of the letters to be given out, but it's spelled before A.
  spelling = random_card(tray, seed).spelled().replace("B", "1")
  all = plainly_listed(tray, spelling)
  expect listed(tray, spelling) == all
  for (mark, symbol) in [(0, u8('A')), (26, u8('1')), (2, u8('C'))] {
    expect listed(tray, spelling, mark)
      == all.filter(it => places(it.cut(' ').0, symbol) == places(spelling, symbol))
  }
}
