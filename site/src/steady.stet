// The ways that the page takes up spare room, so that nothing moves under the player's finger.
import page

// For words that are known beforehand. This always takes the room that the largest of `room_for`
// would, at any width and size of text.
pub view Steady(text: Str, room_for: [Text]) {
  <span class="steady">
    <span>{text}</span>
    for i, other in room_for key i { <span data-unseen={other}></span> }
  </span>
}

// For anything else, give an element a `min-height` from one of the two helpers below.

// The element's height at the moment that `is_frozen` turned true, or 0 while that's false.
pub helper frozen_height(selector: Str, is_frozen: Bool) {
  pub var pixels = 0.0

  task measure {
    restart on is_frozen

    @pixels = if is_frozen { page.rect(selector)?.height else 0.0 } else { 0.0 }
  }
}

// Follows the element's height while `is_watched`, and then stays at that for as long as its view
// lasts. The room is never given back, since that would move things too.
pub helper lasting_height(selector: Str, is_watched: Bool) {
  pub var pixels = 0.0

  task measure {
    run while is_watched

    await page.watch_rect(selector, box => @pixels = box?.height else 0.0)
  }
}
