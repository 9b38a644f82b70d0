// Says that a save has failed. Once it's dismissed, it stays away until it's drawn afresh.
pub view SaveWarning() {
  var is_dismissed = false

  if not @is_dismissed {
    <p role="alert">
      "Your changes couldn't be saved on this device. "
      <button class="link" on.click={@is_dismissed = true}>"Dismiss"</button>
    </p>
  }
}
