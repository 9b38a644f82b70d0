// Saves the notebook in the browser. A tab can miss what another has saved in the last few
// milliseconds, so each entry has its own key, and is written only when this tab changes it.
import storage
import ./backlog { Backlog }
import ./crash_wait { crash_wait }
import ./earlier_saves { earlier_saves }
import ./notebook { Entry, Notebook, all_entries }

const key_prefix = "one-egg-over"

fn key_of(entry: Entry) -> Text {
  match entry {
    :open_tray => "{key_prefix}/open"
    :cut(tray) => "{key_prefix}/cut/{tray.name}"
    :best(tray) => "{key_prefix}/best/{tray.name}"
  }
}

// The entries are in :unsent, since only that outlasts a crash.
fn read_entries() -> Map<Entry, Text> {
  var texts = Map<Entry, Text>()
  for entry in all_entries() {
    if Storage.get(:unsent, key_of(entry)) is some(text) { texts[entry] = text }
  }

  texts
}

// Returns those that storage took.
fn write_entries(texts: Map<Entry, Text>) -> Map<Entry, Text> {
  var written = Map<Entry, Text>()
  for entry, text in texts {
    if Storage.set(:unsent, key_of(entry), text) { written[entry] = text }
  }

  written
}

// `on.outside_change` runs when the notebook gets something that this tab didn't save.
pub helper saved_notebook(on.outside_change) {
  live earlier = earlier_saves(on.outside_change: reconcile())
  live wait = crash_wait(key_prefix, on.restored: start_writing())

  // Nothing reads this. It's declared so that it listens for other tabs' writes.
  live entry_listener = storage.watch(key_prefix, on.outside_change: reconcile())

  var backlog = Backlog(read_notebook())
  var can_write = false

  pub live value = @backlog.notebook()
  pub live is_ready = @wait.is_over
  pub live has_failed = not @backlog.unwritten.is_empty()

  // The change is made to the newest notebook.
  pub fn change(make_change: fn(edit Notebook)) {
    sync()
    write(make_change)
  }

  // Reconciles with saves that this tab hasn't heard of, in any format.
  pub fn sync() {
    @earlier.read_again()
    reconcile()
  }

  // An earlier version's save stands in for any entry that has no key of its own yet.
  fn read_notebook() -> Notebook { @earlier.notebook.with_changes(read_entries()) }

  // Follows what's in storage, and then writes back any better win that it has lost.
  fn reconcile() {
    newest = read_notebook()
    if newest == @backlog.stored { return }
    known = copy @value
    @backlog.follow(newest)
    put_back_better_wins(known)
    on.outside_change()
  }

  // Two tabs may have saved wins on one tray at once, and the worse one may have landed last.
  fn put_back_better_wins(known: Notebook) {
    for win in @value.better_wins_in(known) { write(it => it.add_win(win)) }
  }

  fn start_writing() {
    sync()
    @can_write = true
    write_backlog()
  }

  fn write(make_change: fn(edit Notebook)) {
    @backlog.change(make_change)
    write_backlog()
  }

  // Whatever fails stays in the backlog, and so is tried again at the next change.
  fn write_backlog() {
    if @can_write { @backlog.mark_written(write_entries(@backlog.unwritten)) }
  }
}
