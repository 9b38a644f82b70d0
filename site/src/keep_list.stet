// The list in which the player picks a lid for nudges to leave alone.
import ./card { letter }
import ./nudging

pub view KeepList() {
  <label for="keep">"Keep"</label>
  <select id="keep" class="small" value={nudging.kept} on.change={nudging.keep(value)}>
    <option value="">"No lid"</option>
    for mark in nudging.keepable { <option value={mark}>{letter(mark)}</option> }
  </select>
}
