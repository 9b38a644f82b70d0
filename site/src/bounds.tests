import ./helpers { at, cells_in }
import ./shape { split }

test "a tall shape is laid on its side, at the corner that's asked for" {
  shape = split(cells_in("..#-..#-.##"))[0]
  expect Bounds.of(shape, laid_down(shape, at(4, 7)))
    == Bounds { corner: at(4, 7), rows: 2, columns: 3 }
}
