// Keeps the notebook in the browser. A tab can miss what another has saved in the last few
// milliseconds, so each entry has its own key, and is written only when this tab changes it.
import storage
import ./earlier_saves { earlier_saves }
import ./notebook { Entry, Notebook, all_entries }

const storage_key = "one-egg-over"

// If the disk is slower than this, the page goes ahead, but it saves nothing until that answers.
const longest_wait = 2s

fn key_of(entry: Entry) -> Text {
  match entry {
    :open_tray => "{storage_key}/open"
    :cut(tray) => "{storage_key}/cut/{tray.name}"
    :best(tray) => "{storage_key}/best/{tray.name}"
  }
}

// Only :unsent outlasts a crash.
fn read_entries() -> Map<Entry, Text> {
  var texts = Map<Entry, Text>()
  for entry in all_entries() {
    if Storage.get(:unsent, key_of(entry)) is some(text) { texts[entry] = text }
  }

  texts
}

// `on.outside_change` runs when the notebook takes in something that this tab didn't save.
pub helper saved_notebook(on.outside_change) {
  // This stands in for any entry that has no key of its own yet.
  live earlier = earlier_saves(on.outside_change: take_in())
  live other_tabs = storage.watch(storage_key, on.outside_change: take_in())

  var stored = @earlier.notebook.with_changes(read_entries())
  var unsaved = Map<Entry, Text>()  // These are tried again at each change.
  var is_restored = false
  var is_overdue = false

  pub live value = @stored.with_changes(@unsaved)
  pub live is_ready = @is_restored or @is_overdue
  pub live has_failed = not @unsaved.is_empty()

  // What a crash took is put back a moment after the page opens, unless its key is written first.
  // Nothing says when that's over, but a call for files waits its turn behind it.
  task wait_for_restore {
    _ = await Storage.files(storage_key)
    read_again()
    @is_restored = true
    store_unsaved()
  }

  task stop_waiting {
    await sleep(longest_wait)
    @is_overdue = true
  }

  pub fn change(make_change: fn(edit Notebook)) {
    read_again()
    write(make_change)
  }

  pub fn read_again() {
    @earlier.read_again()
    take_in()
  }

  fn take_in() {
    newest = @earlier.notebook.with_changes(read_entries())
    if newest == @stored { return }
    (known, changes) = (copy @value, newest.changes_since(@stored))
    @unsaved.retain((entry, _) => not changes.has(entry))
    @stored = newest

    // Two tabs may have saved wins on one tray at once, and the worse one may have landed last.
    for win in @value.better_wins_in(known) { write(it => it.add_win(win)) }
    on.outside_change()
  }

  fn write(make_change: fn(edit Notebook)) {
    var changed = copy @value
    make_change(edit changed)
    for entry, text in changed.changes_since(@value) { @unsaved[entry] = text }
    store_unsaved()
  }

  fn store_unsaved() {
    if not @is_restored { return }
    var written = Map<Entry, Text>()
    for entry, text in @unsaved {
      if Storage.set(:unsent, key_of(entry), text) { written[entry] = text }
    }

    @stored = @stored.with_changes(written)
    @unsaved.retain((entry, _) => not written.has(entry))
  }
}
