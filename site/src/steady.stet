// Words that can change without moving anything round them.

// This always takes the room that the largest of `room_for` would, at any width and size of text.
pub view Steady(text: Str, room_for: [Text]) {
  <span class="steady">
    <span>{text}</span>
    for i, other in room_for key i { <span data-unseen={other}></span> }
  </span>
}
