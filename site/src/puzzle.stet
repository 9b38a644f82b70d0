// A kit that can leave out any egg, and the egg that it's asked to leave out on each day.
import ./grid { Cell }
import ./kit { Kit }
import ./packing { Pose, frees_every_egg, is_packing }
import ./search { Packer }
import ./tray { Tray }

pub type Puzzle { pub readonly kit: Kit, answers: Map<Cell, List<Pose>> }
  claim every egg: Cell {
    if @kit.tray.has(egg) { @answers.has(egg) }
  }
  claim every egg, poses in @answers { is_packing(@kit, egg, poses) }

pub fn Puzzle.of(kit: Kit) -> Puzzle? {
  claim if result is some(puzzle) { puzzle.kit == kit }
  claim (result is not none) == frees_every_egg(kit)

  packer = Packer(kit)
  var answers = Map<Cell, List<Pose>>()
  for egg in kit.tray.eggs() { answers[egg] = try packer.pack(egg) }
  Puzzle { kit, answers }
}

pub fn Puzzle.answer(self, day: Int) -> List<Pose> {
  claim is_packing(@kit, egg_on(@kit.tray, day), result)

  @answers[egg_on(@kit.tray, day)]
}

// Seven shares no factor with any tray's size, so steps of seven visit every egg before repeating.
const stride = 7

// Days are counted from 1970, so that everyone who has the puzzle gets the same egg.
pub fn egg_on(tray: Tray, day: Int) -> Cell {
  claim tray.has(result)

  count = tray.egg_count()
  tray.egg(day.floor_mod(count) * stride % count)
}

pub proof fn no_egg_comes_twice_in_a_round(tray: Tray, day: Int, later: Int) {
  require day < later < day + tray.egg_count()
  claim egg_on(tray, day) != egg_on(tray, later)
}

// So a printed sheet, begun again after its last day, still agrees with the screen.
pub proof fn each_round_is_like_the_last(tray: Tray, day: Int, later: Int) {
  require later == day + tray.egg_count()
  claim egg_on(tray, day) == egg_on(tray, later)
}
