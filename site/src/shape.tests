import ./helpers { cells_in }

fn areas(picture: Str) -> List<Int> { split(cells_in(picture)).map(shape => shape.area()) }

expect areas("...") == []
expect areas("##.#") == [2, 1]

test "cells that only meet at a corner are separate shapes" { expect areas("#.-.#") == [1, 1] }

test "a shape may bend back on itself, or have a hole" {
  expect areas("#.#-#.#-###") == [7]
  expect areas("###-#.#-###") == [8]
}
