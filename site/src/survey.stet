// What's known so far about each egg, for one kit. An egg's color comes only from here.
import ./grid { Cell }
import ./kit { Kit }
import ./packing { Pose, frees_every_egg, is_packing }
import ./search { Packer }

pub type Verdict = undecided | green(poses: List<Pose>) | red

pub spec fn is_earned(verdict: Verdict, kit: Kit, egg: Cell) -> Bool {
  match verdict {
    :undecided => true
    :green(poses) => is_packing(kit, egg, poses)
    :red => every poses: List<Pose> { not is_packing(kit, egg, poses) }
  }
}

pub type Survey { packer: Packer, verdicts: Map<Cell, Verdict> }
  claim every egg, verdict in @verdicts {
    verdict is not :undecided and is_earned(verdict, @packer.kit, egg)
  }

pub fn Survey.new(kit: Kit) -> Survey {
  claim result.packer.kit == kit and result.verdicts.is_empty()

  Survey { packer: Packer(kit), verdicts: Map() }
}

// Searches to the end for one egg.
pub fn Survey.decide(edit self, egg: Cell) {
  claim terminates
  claim @verdict(@packer.kit, egg) is not :undecided
  claim @packer.kit == old @packer.kit
  claim every other, verdict in old @verdicts { other == egg or @verdicts.get(other) == verdict }

  @verdicts[egg] = if @packer.pack(egg) is some(poses) { :green(poses) } else { :red }
}

// The caller names the kit that it's showing, so that it can't be given an earlier kit's verdict.
pub fn Survey.verdict(self, kit: Kit, egg: Cell) -> Verdict {
  claim is_earned(result, kit, egg)
  claim (result is :undecided) == (kit != @packer.kit or not @verdicts.has(egg))

  if kit != @packer.kit { return :undecided }
  @verdicts.get(egg) else :undecided
}

pub fn Survey.is_won(self, kit: Kit) -> Bool {
  claim result == every egg: Cell {
    if kit.tray.has(egg) { @verdict(kit, egg) is :green(_) }
  }

  claim if result { frees_every_egg(kit) }

  kit.tray.eggs().all(egg => @verdict(kit, egg) is :green(_))
}
