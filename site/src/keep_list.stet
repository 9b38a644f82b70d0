// The list in which the player picks a lid for nudges to leave alone.
import ./card { letter }
import ./workshop

pub view KeepList(edit kept: Int?) {
  live marks = workshop.card.pieces().map(piece => piece.mark)

  task forget_lost_lid {
    run while @kept is some(mark) and not @marks.has(mark)

    @kept = none
  }

  <label for="keep">"Keep"</label>
  <select id="keep" class="small" value={edit @kept}>
    <option value="">"No lid"</option>
    for mark in @marks { <option value={mark}>{letter(mark)}</option> }
  </select>
}
