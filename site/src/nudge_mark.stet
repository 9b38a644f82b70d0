// What's drawn on the cutting board over an egg that a nudge would change.
import ./card { Change, letter }
import ./outline { unit }

// The badge keeps to a corner, since a lid's own letter may be in the middle.
pub view NudgeMark(change: Change) {
  <g class="nudge-mark" transform="translate({change.egg.column * unit} {change.egg.row * unit})">
    <circle class="halo" r="40"/>
    <circle class="dashes" r="40" pathLength="24"/>
    <g transform="translate(32 -32)">
      <circle class="tag" r="20"/>
      if change.mark is some(mark) {
        <text>{letter(mark)}</text>
      } else {
        <path class="bare" d="M0-13C6-13 10-4 10 2A10 10 0 0 1-10 2C-10-4-6-13 0-13Z"/>
      }
    </g>
  </g>
}
