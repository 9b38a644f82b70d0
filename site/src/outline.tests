import ./helpers { cells_in }
import ./shape { split }

// The corners of each loop, which are the control points of its curves.
fn corners(picture: Str) -> List<Text> {
  loops = outline(split(cells_in(picture))[0]).split('M').list()
  loops[1..].map(text => {
    curves = text.split('Q').list()
    curves[1..].map(curve => curve.words().list()[..2].join(",")).join(" ")
  })
}

test "a straight lid has four corners, just inside its cells" {
  expect corners("###") == ["246,-46 246,46 -46,46 -46,-46"]
}

test "an inside corner is set back too" {
  expect corners("#.-##") == ["46,-46 46,54 146,54 146,146 -46,146 -46,-46"]
}

test "a hole gets a loop of its own" {
  expect corners("###-#.#-###")
    == ["246,-46 246,246 -46,246 -46,-46", "46,46 46,154 154,154 154,46"]
}
