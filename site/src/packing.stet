// What it means for a kit to cover all of its tray but one egg. The spec functions are the
// definition, which the rest of the page is proved against.
import ./grid { Cell, Turn }
import ./kit { Kit }
import ./shape { Shape }
import ./tray { Tray }

// How a lid lies. It's turned about its first cell, and that cell is put at `at`.
pub data Pose { turn: Turn, at: Cell }

// The pose that leaves a shape where it was cut.
pub fn Pose.as_cut(shape: Shape) -> Pose { Pose { turn: :upright, at: shape.cells[0] } }

// Where the pose puts one of the shape's cells.
pub fn Pose.move(self, shape: Shape, cell: Cell) -> Cell {
  @at.plus(@turn.apply(cell.minus(shape.cells[0])))
}

// The row and column on which one of a shape's cells comes down.
pub spec fn landing(shape: Shape, pose: Pose, cell: Cell) -> (Int, Int) {
  down = cell.row - shape.cells[0].row
  right = cell.column - shape.cells[0].column
  (row, column) = (pose.at.row, pose.at.column)
  match pose.turn {
    :upright => (row + down, column + right)
    :right => (row + right, column - down)
    :half => (row - down, column - right)
    :left => (row - right, column + down)
    :flipped => (row + down, column - right)
    :flipped_right => (row - right, column - down)
    :flipped_half => (row - down, column + right)
    :flipped_left => (row + right, column + down)
  }
}

pub spec fn covers(shape: Shape, pose: Pose, egg: Cell) -> Bool {
  any cell in shape.cells { landing(shape, pose, cell) == (egg.row, egg.column) }
}

pub spec fn stays_on(tray: Tray, shape: Shape, pose: Pose) -> Bool {
  every cell in shape.cells {
    0 <= landing(shape, pose, cell).0 < tray.rows
      and 0 <= landing(shape, pose, cell).1 < tray.columns
  }
}

// Every lid is on the tray, none is over the spare egg, and each other egg is under exactly one.
pub spec fn is_packing(kit: Kit, spare: Cell, poses: [Pose]) -> Bool {
  poses.size == kit.lids.size
    and (every i, lid in kit.lids { stays_on(kit.tray, lid.shape, poses[i]) })
    and (every egg: Cell {
      (kit.tray.has(egg) and egg != spare)
        == any i, lid in kit.lids { covers(lid.shape, poses[i], egg) }
    })
    and (every i, lid in kit.lids {
      every j, other in kit.lids {
        i == j or every egg: Cell {
          not (covers(lid.shape, poses[i], egg) and covers(other.shape, poses[j], egg))
        }
      }
    })
}

// Whichever egg a customer points at, the kit can be packed round it.
pub spec fn frees_every_egg(kit: Kit) -> Bool {
  every egg: Cell {
    if kit.tray.has(egg) {
      any poses: List<Pose> { is_packing(kit, egg, poses) }
    }
  }
}

// How many eggs the kit can be packed round.
pub spec fn eggs_freed(kit: Kit) -> Int {
  kit.tray.eggs().count(egg => any poses: List<Pose> { is_packing(kit, egg, poses) })
}

// The cells that a shape lies on.
pub fn placed(shape: Shape, pose: Pose) -> List<Cell> {
  claim result.size == shape.cells.size
  claim every i, cell in shape.cells {
    landing(shape, pose, cell) == (result[i].row, result[i].column)
  }

  shape.cells.map(cell => pose.move(shape, cell))
}

// Checks a packing that someone has made by hand.
pub fn is_packed(kit: Kit, spare: Cell, poses: [Pose]) -> Bool {
  require poses.size == kit.lids.size
  claim result == is_packing(kit, spare, poses)

  var covered = Set<Cell>()
  for done, lid in kit.lids {
    // The lids so far are on the tray, are apart, and cover just what's in `covered`.
    invariant every i in 0..done { stays_on(kit.tray, kit.lids[i].shape, poses[i]) }
    invariant every egg: Cell {
      covered.has(egg) == any i in 0..done { covers(kit.lids[i].shape, poses[i], egg) }
    }

    invariant every egg in covered { kit.tray.has(egg) and egg != spare }
    invariant every i in 0..done {
      every j in 0..i {
        every egg: Cell {
          not (covers(kit.lids[i].shape, poses[i], egg)
            and covers(kit.lids[j].shape, poses[j], egg))
        }
      }
    }

    cells = placed(lid.shape, poses[done])
    prove every egg: Cell { cells.has(egg) == covers(lid.shape, poses[done], egg) }
    if cells.any(cell => not kit.tray.has(cell) or cell == spare or covered.has(cell)) {
      return false
    }

    for cell in cells { covered.add(cell) }
  }

  kit.tray.eggs().all(egg => egg == spare or covered.has(egg))
}
