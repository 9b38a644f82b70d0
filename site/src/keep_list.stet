// The list in which the player picks a lid for nudges to leave alone.
import ./card { letter }
import ./nudging
import ./workshop

pub view KeepList(edit kept: Int?) {
  live marks = workshop.card.pieces().map(piece => piece.mark)

  task forget_lost_lid {
    run while @kept is some(mark) and not @marks.has(mark)

    @kept = none
  }

  // A task that watched the choice could run late, and so stop a look that was asked for after it.
  fn choose(mark: Int?) {
    if mark != @kept { nudging.put_away() }
    @kept = mark
  }

  <label for="keep">"Keep"</label>
  <select id="keep" class="small" value={@kept} on.change={choose(value)}>
    <option value="">"No lid"</option>
    for mark in @marks { <option value={mark}>{letter(mark)}</option> }
  </select>
}
