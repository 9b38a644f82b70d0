// Keeps the notebook in the browser. A tab can miss what another has saved in the last few
// milliseconds, so each entry has its own key, and is written only when this tab changes it.
import storage
import ./notebook { Entry, Notebook, all_entries }

const storage_key = "one-egg-over"

fn key_of(entry: Entry) -> Text {
  match entry {
    :open_tray => "{storage_key}/open"
    :draft(tray) => "{storage_key}/cut/{tray.name}"
    :best(tray) => "{storage_key}/best/{tray.name}"
  }
}

// Only :unsent outlasts a crash.
fn read_entries() -> Map<Entry, Text> {
  var texts = Map<Entry, Text>()
  for entry in all_entries() {
    if Storage.get(:unsent, key_of(entry)) is some(text) { texts[entry] = text }
  }

  texts
}

// `on.outside_change` runs when the notebook takes in something that this tab didn't save.
pub helper saved_notebook(on.outside_change) {
  // Earlier versions saved it whole, at first in :local. That stands in for any missing entry.
  live oldest = storage.slot(storage_key, Notebook(), on.outside_change: on.outside_change())

  live older =
    storage.slot(storage_key, @oldest.value, area: :unsent, on.outside_change: on.outside_change())

  live other_tabs = storage.watch(storage_key, on.outside_change: read_again())
  var stored = read_entries()
  var unsaved = Map<Entry, Text>()  // These are tried again at each change.

  pub live value = @older.value.with_entries(@stored).with_entries(@unsaved)
  pub live has_failed = not @unsaved.is_empty()

  pub fn change(make_change: fn(edit Notebook)) {
    read_again()
    write(make_change)
  }

  pub fn read_again() {
    @oldest.read_again()
    @older.read_again()
    texts = read_entries()
    if texts == @stored { return }
    known = copy @value
    @unsaved.retain((entry, _) => texts.get(entry) == @stored.get(entry))
    @stored = texts

    // Two tabs may have saved wins on one tray at once, and the worse one may have landed last.
    for win in @value.better_wins_in(known) { write(it => it.keep_win(win)) }
    on.outside_change()
  }

  fn write(make_change: fn(edit Notebook)) {
    var changed = copy @value
    make_change(edit changed)
    for entry, text in changed.changes_since(@value) { @unsaved[entry] = text }
    store_unsaved()
  }

  fn store_unsaved() {
    for entry, text in copy @unsaved {
      if Storage.set(:unsent, key_of(entry), text) {
        @stored[entry] = text
        _ = @unsaved.swap_remove(entry)
      }
    }
  }
}
