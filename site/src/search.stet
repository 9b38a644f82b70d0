// The search for a packing. It's proved to miss none, and to find nothing else.
import ./egg_set { EggSet }
import ./grid { Cell, Turn }
import ./kit { Kit }
import ./packing { Pose, covers, is_packing, landing, placed, stays_on }
import ./shape { Shape }
import ./tray { Tray }

// One way to put a lid on the tray, with the eggs that it then covers.
data Spot { pose: Pose, eggs: EggSet }

spec fn is_footprint(eggs: EggSet, shape: Shape, pose: Pose) -> Bool {
  every egg: Cell { eggs.has(egg) == covers(shape, pose, egg) }
}

spec fn is_spot(spot: Spot, tray: Tray, shape: Shape) -> Bool {
  stays_on(tray, shape, spot.pose) and is_footprint(spot.eggs, shape, spot.pose)
}

// If the pose is on the tray, one of the spots covers the same eggs.
spec fn is_listed(spots: [Spot], tray: Tray, shape: Shape, pose: Pose) -> Bool {
  if stays_on(tray, shape, pose) {
    any spot in spots { is_footprint(spot.eggs, shape, pose) }
  }
}

spec fn are_all_spots(spots: [Spot], tray: Tray, shape: Shape) -> Bool {
  (every spot in spots { is_spot(spot, tray, shape) })
    and every pose: Pose { is_listed(spots, tray, shape, pose) }
}

fn footprint(tray: Tray, shape: Shape, pose: Pose) -> EggSet? {
  claim (result is not none) == stays_on(tray, shape, pose)
  claim if result is some(eggs) { is_footprint(eggs, shape, pose) }

  cells = placed(shape, pose)
  if cells.all(cell => tray.has(cell)) { EggSet.of(cells) } else { none }
}

// A lid's first cell has to be on an egg, so these are all the poses that could fit.
fn poses_on(tray: Tray) -> List<Pose> {
  claim every pose: Pose {
    if tray.has(pose.at) { result.has(pose) }
  }

  Turn.all.flat_map(turn => tray.eggs().map(at => Pose { turn, at }))
}

// A symmetrical lid covers the same eggs in several poses, and only the first of them is kept.
fn spots_for(tray: Tray, shape: Shape) -> List<Spot> {
  claim are_all_spots(result, tray, shape)

  var spots = List<Spot>()
  for pose in poses_on(tray) {
    eggs = footprint(tray, shape, pose) else continue
    if not spots.any(spot => spot.eggs == eggs) { spots.push(Spot { pose, eggs }) }
  }

  // No pose was missed, since one that's on the tray has its first cell on an egg.
  prove every pose: Pose {
    if stays_on(tray, shape, pose) { tray.has(pose.at) }
  } by {
    prove landing(shape, pose, shape.cells[0]) == (pose.at.row, pose.at.column)
  }

  spots
}

// A kit, with all the places where each of its lids can go.
pub type Packer { pub readonly kit: Kit, spots: List<List<Spot>> }
  claim @spots.size == @kit.lids.size
  claim every i, lid in @kit.lids { are_all_spots(@spots[i], @kit.tray, lid.shape) }

pub fn Packer.new(kit: Kit) -> Packer {
  claim terminates
  claim result.kit == kit

  Packer { kit, spots: kit.lids.map(lid => spots_for(kit.tray, lid.shape)) }
}

// Returns a pose for each lid, or none if there's no way to leave out this egg.
pub fn Packer.pack(self, spare: Cell) -> List<Pose>? {
  claim terminates
  claim never panics except ["deep recursion"]
  claim if result is some(poses) { is_packing(@kit, spare, poses) }
  claim if result is none {
    every poses: List<Pose> { not is_packing(@kit, spare, poses) }
  }

  bare = EggSet.of(@kit.tray.eggs().filter(egg => egg != spare))
  @finish(bare, List.filled(@kit.lids.size, true))
}

// The lids that are still in hand cover just the bare eggs, once each.
spec fn finishes(kit: Kit, bare: EggSet, in_hand: [Bool], poses: [Pose]) -> Bool {
  poses.size == kit.lids.size
    and in_hand.size == kit.lids.size
    and (every i, lid in kit.lids {
      if in_hand[i] { stays_on(kit.tray, lid.shape, poses[i]) }
    })
    and (every egg: Cell {
      bare.has(egg) == any i, lid in kit.lids { in_hand[i] and covers(lid.shape, poses[i], egg) }
    })
    and (every i, lid in kit.lids {
      every j, other in kit.lids {
        if i != j and in_hand[i] and in_hand[j] {
          every egg: Cell {
            not (covers(lid.shape, poses[i], egg) and covers(other.shape, poses[j], egg))
          }
        }
      }
    })
}

// There's no way to finish in which this lid covers `egg` by lying on `eggs`.
spec fn is_dead_end(
  kit: Kit,
  bare: EggSet,
  in_hand: [Bool],
  lid: Int,
  egg: Cell,
  eggs: EggSet,
) -> Bool {
  not eggs.has(egg) or every poses: List<Pose> {
    not (0 <= lid < kit.lids.size
      and finishes(kit, bare, in_hand, poses)
      and is_footprint(eggs, kit.lids[lid].shape, poses[lid]))
  }
}

// Some lid has to cover the first bare egg, so this tries each one there in every way that fits.
fn Packer.finish(self, bare: EggSet, in_hand: [Bool]) -> List<Pose>? {
  require in_hand.size == @kit.lids.size
  decreases (in_hand.count(held => held), 1)
  claim if result is some(poses) { finishes(@kit, bare, in_hand, poses) }
  claim if result is none {
    every poses: List<Pose> { not finishes(@kit, bare, in_hand, poses) }
  }

  egg = bare.first() else {
    if in_hand.has(true) { return none }
    return List.filled(in_hand.size, Pose { turn: :upright, at: Cell { row: 0, column: 0 } })
  }

  for lid in 0..in_hand.size {
    // In any way to finish, none of the lids tried so far is the one over the egg.
    invariant every poses: List<Pose> {
      if finishes(@kit, bare, in_hand, poses) {
        every tried in 0..lid {
          not (in_hand[tried] and covers(@kit.lids[tried].shape, poses[tried], egg))
        }
      }
    }

    if not in_hand[lid] { continue }
    if @finish_with(lid, egg, bare, in_hand) is some(poses) { return poses }
  }

  none
}

// Looks for a way to finish in which this lid is the one over `egg`.
fn Packer.finish_with(self, lid: Int, egg: Cell, bare: EggSet, in_hand: [Bool]) -> List<Pose>? {
  require 0 <= lid < in_hand.size and in_hand.size == @kit.lids.size and in_hand[lid]
  decreases (in_hand.count(held => held), 0)
  claim if result is some(poses) { finishes(@kit, bare, in_hand, poses) }
  claim if result is none {
    every poses: List<Pose> {
      not (finishes(@kit, bare, in_hand, poses) and covers(@kit.lids[lid].shape, poses[lid], egg))
    }
  }

  var others: List<Bool> = in_hand
  others[lid] = false
  for done, spot in @spots[lid] {
    invariant every tried in @spots[lid][..done] {
      is_dead_end(@kit, bare, in_hand, lid, egg, tried.eggs)
    }

    if not spot.eggs.holds(egg) or not spot.eggs.is_within(bare) { continue }
    var poses = @finish(bare.without(spot.eggs), others) else continue
    poses[lid] = spot.pose
    return poses
  }

  none
}
