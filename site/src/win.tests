import ./puzzle { egg_on }
import ./tray { par_cut }

data Slip { at: u8, symbol: Symbol }
type Slips = List<Slip> where it.size <= 3
type Symbol = Int where 0 <= it < 8

test "whatever is changed in a winning link, it's refused or has an answer for every day" (
  tray: Tray,
  slips: Slips,
) {
  var spelling: List<u8> = copy par_cut(tray).bytes
  for slip in slips { spelling[slip.at % spelling.size] = "ABCD4.-?"[slip.symbol] }
  win = Win.read(tray, spelling.utf8_lossy()) else {
    expect spelling != par_cut(tray).bytes
    return
  }

  for day in 0..tray.egg_count() {
    packed = Card.packed(win.puzzle.kit, win.puzzle.answer(day))
    expect tray.eggs().filter(egg => packed.mark_at(egg) is none) == [egg_on(tray, day)]
    expect packed.pieces().map(lid => (lid.mark, lid.area()))
      == win.card.pieces().map(lid => (lid.mark, lid.area()))
  }
}
