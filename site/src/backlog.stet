// What storage is known to hold, and this tab's changes that haven't reached it yet.
import ./notebook { Entry, Notebook }

pub type Backlog { pub readonly stored: Notebook, pub readonly unwritten: Map<Entry, Text> }

pub fn Backlog.new(stored: Notebook) -> Backlog { Backlog { stored, unwritten: Map() } }

// The notebook as the player sees it.
pub fn Backlog.notebook(self) -> Notebook { @stored.with_changes(@unwritten) }

pub fn Backlog.change(edit self, make_change: fn(edit Notebook)) {
  before = @notebook()
  var after = copy before
  make_change(edit after)
  for entry, text in after.changes_since(before) { @unwritten[entry] = text }
}

pub fn Backlog.mark_written(edit self, written: Map<Entry, Text>) {
  @stored = @stored.with_changes(written)
  @unwritten.retain((entry, _) => not written.has(entry))
}

// An entry that has changed in storage replaces any that was waiting to be written there.
pub fn Backlog.follow(edit self, newest: Notebook) {
  changes = newest.changes_since(@stored)
  @unwritten.retain((entry, _) => not changes.has(entry))
  @stored = newest
}
