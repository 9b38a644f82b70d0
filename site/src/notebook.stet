// What the page remembers between visits.
import ./card { Card }
import ./tray { Tray }
import ./win { Win }

// The first tray starts with a near miss, which shows the idea better than a blank card would.
const first_cut = "AABB-A.BB-ACCC"

// A part of the notebook that's saved by itself.
pub type Entry = open_tray | cut(Tray) | best(Tray)

pub fn all_entries() -> List<Entry> {
  claim every entry: Entry { result.has(entry) }

  [Entry.open_tray] + Tray.all.map(tray => Entry.cut(tray)) + Tray.all.map(tray => Entry.best(tray))
}

// An entry's text is a tray's name or a card's spelling. Whatever can't be read is left blank.
pub type Notebook { texts: Map<Entry, Text> = Map() }
  claim every method except [set_cut] {
    every tray: Tray { @texts.get(:cut(tray)) == (old @texts).get(:cut(tray)) }
  }
  claim every method except [add_win] {
    every tray: Tray { @texts.get(:best(tray)) == (old @texts).get(:best(tray)) }
  }

pub fn Notebook.new() -> Notebook { Notebook {} }

pub fn Notebook.open_tray(self) -> Tray {
  Tray.from_name(@texts.get(:open_tray) else "") else :dozen
}

pub fn Notebook.set_open_tray(edit self, tray: Tray) { @texts[:open_tray] = tray.name }

pub fn Notebook.cut(self, tray: Tray) -> Card {
  spelling = @texts.get(:cut(tray)) else (if tray == :dozen { first_cut } else { "" })
  Card.read(tray, spelling) else Card(tray)
}

pub fn Notebook.set_cut(edit self, card: Card) {
  claim every entry: Entry {
    entry == :cut(card.tray) or @texts.get(entry) == (old @texts).get(entry)
  }

  @texts[:cut(card.tray)] = card.spelled()
}

pub fn Notebook.only_bests(self) -> Notebook {
  var texts = @texts
  texts.retain((entry, _) => entry is :best(_))
  Notebook { texts }
}

// The winning cut with the fewest lids. It's searched again, and one that doesn't win is ignored.
pub fn Notebook.best(self, tray: Tray) -> Win? {
  claim if result is some(win) { win.card.tray == tray }

  Win.read(tray, try @texts.get(:best(tray)))
}

// A win replaces its tray's best, unless that has fewer lids.
pub fn Notebook.add_win(edit self, win: Win) {
  claim if (old self).best(win.card.tray) is some(best) and best.lid_count() < win.lid_count() {
    identical(self, old self)
  } else {
    @texts.get(:best(win.card.tray)) == win.card.spelled()
  }

  claim every entry: Entry {
    entry == :best(win.card.tray) or @texts.get(entry) == (old @texts).get(entry)
  }

  tray = win.card.tray
  if @best(tray) is some(best) and best.lid_count() < win.lid_count() { return }
  @texts[:best(tray)] = win.card.spelled()
}

// The bests that another notebook has with fewer lids than this one's.
pub fn Notebook.better_wins_in(self, other: Notebook) -> List<Win> {
  differing = Tray.all.filter(tray => other.texts.get(:best(tray)) != @texts.get(:best(tray)))
  differing.filter_map(tray => {
    (theirs, own) = (try other.best(tray), try @best(tray))
    if theirs.lid_count() < own.lid_count() { some(theirs) } else { none }
  })
}

// This notebook, with some of its entries replaced.
pub fn Notebook.with_changes(self, changes: Map<Entry, Text>) -> Notebook {
  claim every entry: Entry {
    result.texts.get(entry) == (changes.get(entry) else @texts.get(entry))
  }

  var texts = copy @texts
  for entry, text in changes { texts[entry] = text }
  Notebook { texts }
}

// What has to be saved. An entry that's unchanged is left out, since another tab's may be newer.
pub fn Notebook.changes_since(self, before: Notebook) -> Map<Entry, Text> {
  claim every entry: Entry {
    text = @texts.get(entry)
    result.get(entry) == if text == before.texts.get(entry) { none } else { text }
  }

  entries = all_entries()
  var changes = Map<Entry, Text>()
  for done, entry in entries {
    invariant every other: Entry {
      is_listed = entries[..done].has(other) and @texts.get(other) != before.texts.get(other)
      changes.get(other) == if is_listed { @texts.get(other) } else { none }
    }

    if @texts.get(entry) is some(text) and before.texts.get(entry) != text { changes[entry] = text }
  }

  changes
}
