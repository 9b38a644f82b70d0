// Someone's try at packing a kit by hand, on a table that has the tray on it.
import ./bounds { Bounds, laid_down }
import ./grid { Cell, Turn }
import ./kit { Kit }
import ./packing { Pose, is_packed, is_packing, placed }
import ./shape { Shape }

// Cells are counted from the tray's first egg, so the table's corner may be negative. `stack` has
// the positions of the lids from the bottom up, and the one on top is the one in hand.
pub type Attempt {
  pub readonly kit: Kit,
  pub readonly table: Bounds,
  pub readonly poses: List<Pose>,
  pub readonly stack: List<Int>,
}
  // The lids are never changed, and the stack has each of them once, so all of them are drawn.
  claim every method { identical(@kit, old @kit) }
  claim @poses.size == @kit.lids.size
  claim is_permutation(@stack, range_list(0, @kit.lids.size))

// The lids start beside the tray on a wide screen, and below it on a narrow one.
pub fn Attempt.new(kit: Kit, is_wide: Bool) -> Attempt {
  claim identical(result.kit, kit)

  tray = kit.tray
  start = if is_wide {
    Cell { row: 0, column: tray.columns + 1 }
  } else {
    Cell { row: tray.rows + 1, column: -2 }
  }

  poses = shelve(kit, start, tray.columns + if is_wide { 6 } else { 4 })
  var table = Bounds {
    corner: Cell { row: -1, column: -2 },
    rows: tray.rows + 2,
    columns: tray.columns + 4,
  }

  for i, lid in kit.lids { table = table.joined(Bounds.of(lid.shape, poses[i])) }
  Attempt { kit, table, poses, stack: List.filled_by(poses.size, i => i) }
}

// Lays the lids out like words on a page.
fn shelve(kit: Kit, start: Cell, width: Int) -> List<Pose> {
  var poses = List<Pose>(), corner = start, next_shelf = start.row
  for lid in kit.lids {
    size = Bounds.of(lid.shape, laid_down(lid.shape, corner))
    if corner.column + size.columns > start.column + width {
      corner = Cell { row: next_shelf, column: start.column }
    }

    poses.push(laid_down(lid.shape, corner))
    corner.column += size.columns + 1
    next_shelf = max(next_shelf, corner.row + size.rows)
  }

  poses
}

pub fn Attempt.in_hand(self) -> Int { @stack[@stack.size - 1] }

fn Attempt.cells(self, lid: Int) -> List<Cell> { placed(@kit.lids[lid].shape, @poses[lid]) }

fn Attempt.held_shape(self) -> read Shape { @kit.lids[@in_hand()].shape }

// The cell that the lid in hand looks best turning about.
pub fn Attempt.middle(self) -> Cell {
  @poses[@in_hand()].move(@held_shape(), @held_shape().middle())
}

// Takes the top lid that's over a cell in hand, and returns false if there's none.
pub fn Attempt.pick_up(edit self, cell: Cell) -> Bool {
  height = @stack.find_last_where(lid => @cells(lid).has(cell)) else return false
  lid = @stack.remove(height)
  @stack.push(lid)
  true
}

pub fn Attempt.pick_next(edit self) {
  lid = @stack.remove(0)
  @stack.push(lid)
}

pub fn Attempt.slide(edit self, step: Cell) {
  pose = @poses[@in_hand()]
  @put(Pose { ..pose, at: pose.at.plus(step) })
}

// Turns or flips the lid in hand, keeping the part that's on `pivot` there.
pub fn Attempt.turn(edit self, turn: Turn, pivot: Cell) {
  pose = @poses[@in_hand()]
  @put(Pose { turn: pose.turn.then(turn), at: pivot.plus(turn.apply(pose.at.minus(pivot))) })
}

// A lid that would hang over the table's edge is pushed back on.
fn Attempt.put(edit self, pose: Pose) {
  push = Bounds.of(@held_shape(), pose).step_into(@table)
  lid = @in_hand()
  @poses[lid] = Pose { ..pose, at: pose.at.plus(push) }
}

pub fn Attempt.arrange(edit self, poses: [Pose]) {
  require poses.size == @poses.size

  @poses = poses
}

pub type Progress = packed | spare_covered | overlapping | bare(count: Int)

pub fn Attempt.progress(self, spare: Cell) -> Progress {
  claim (result == :packed) == is_packing(@kit, spare, @poses)

  // The table goes by this to draw the star over the lids.
  claim if @kit.tray.has(spare) {
    (result == :spare_covered) == any lid in 0..@poses.size { @cells(lid).has(spare) }
  }

  if is_packed(@kit, spare, @poses) { return :packed }
  covered = @stack.flat_map(lid => @cells(lid)).filter(cell => @kit.tray.has(cell))
  if covered.has(spare) { return :spare_covered }
  if Set.of(covered).size < covered.size { return :overlapping }
  :bare(@kit.tray.egg_count() - 1 - covered.size)
}
