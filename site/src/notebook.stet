// What the page remembers between visits.
import json { Json }
import ./card { Card }
import ./tray { Tray }
import ./win { Win }

// The first tray starts with a near miss, which shows the idea better than a blank card would.
const first_cut = "AABB-A.BB-ACCC"

// Each map goes from a tray's name to a card's spelling. Whatever can't be read is left blank.
pub type Notebook {
  open_tray: Text = "",
  drafts: Map<Text, Text> = Map(),
  best_cuts: Map<Text, Text> = Map(),
}
  claim every method except [keep_draft] { identical(@drafts, old @drafts) }
  claim every method except [keep_win] { identical(@best_cuts, old @best_cuts) }

pub Notebook is Json

pub fn Notebook.new() -> Notebook { Notebook {} }

pub fn Notebook.tray(self) -> Tray { Tray.from_name(@open_tray) else :dozen }

pub fn Notebook.keep_tray(edit self, tray: Tray) { @open_tray = tray.name }

pub fn Notebook.draft(self, tray: Tray) -> Card {
  spelling = @drafts.get(tray.name) else (if tray == :dozen { first_cut } else { "" })
  Card.read(tray, spelling) else Card(tray)
}

pub fn Notebook.keep_draft(edit self, card: Card) {
  claim every name: Text {
    name == card.tray.name or @drafts.get(name) == (old @drafts).get(name)
  }

  @open_tray = card.tray.name
  @drafts[card.tray.name] = card.spelled()
}

pub fn Notebook.without_drafts(self) -> Notebook { Notebook { best_cuts: @best_cuts } }

// The winning cut with the fewest lids. It's searched again, and one that doesn't win is ignored.
pub fn Notebook.best(self, tray: Tray) -> Win? {
  claim if result is some(win) { win.card.tray == tray }

  Win.read(tray, try @best_cuts.get(tray.name))
}

// Of two wins with as many lids, the later is kept.
pub fn Notebook.keep_win(edit self, win: Win) {
  claim if (old self).best(win.card.tray) is some(best) and best.lid_count() < win.lid_count() {
    identical(self, old self)
  } else {
    @best_cuts.get(win.card.tray.name) == win.card.spelled()
  }

  claim every name: Text {
    name == win.card.tray.name or @best_cuts.get(name) == (old @best_cuts).get(name)
  }

  tray = win.card.tray
  if @best(tray) is some(best) and best.lid_count() < win.lid_count() { return }
  @best_cuts[tray.name] = win.card.spelled()
}

// The bests that another notebook has with fewer lids than this one's.
pub fn Notebook.better_wins_in(self, other: Notebook) -> List<Win> {
  differing = Tray.all.filter(tray => other.text(:best(tray)) != @text(:best(tray)))
  differing.filter_map(tray => {
    (theirs, own) = (try other.best(tray), try @best(tray))
    if theirs.lid_count() < own.lid_count() { some(theirs) } else { none }
  })
}

// A part of the notebook that's saved by itself.
pub type Entry = open_tray | draft(Tray) | best(Tray)

pub fn all_entries() -> List<Entry> {
  claim every entry: Entry { result.has(entry) }

  [Entry.open_tray]
    + Tray.all.map(tray => Entry.draft(tray))
    + Tray.all.map(tray => Entry.best(tray))
}

fn Notebook.text(self, entry: Entry) -> Text? {
  match entry {
    :open_tray => @open_tray
    :draft(tray) => @drafts.get(tray.name)
    :best(tray) => @best_cuts.get(tray.name)
  }
}

pub fn Notebook.with_entries(self, texts: Map<Entry, Text>) -> Notebook {
  claim every entry: Entry { result.text(entry) == (texts.get(entry) else @text(entry)) }

  var notebook = self
  for entry, text in texts {
    match entry {
      :open_tray => notebook.open_tray = text
      :draft(tray) => notebook.drafts[tray.name] = text
      :best(tray) => notebook.best_cuts[tray.name] = text
    }
  }

  notebook
}

// What has to be saved. An entry that's unchanged is left out, since another tab's may be newer.
pub fn Notebook.changes_since(self, before: Notebook) -> Map<Entry, Text> {
  claim every entry: Entry {
    result.get(entry) == if @text(entry) == before.text(entry) { none } else { @text(entry) }
  }

  entries = all_entries()
  var texts = Map<Entry, Text>()
  for done, entry in entries {
    invariant every other: Entry {
      is_listed = entries[..done].has(other) and @text(other) != before.text(other)
      texts.get(other) == if is_listed { @text(other) } else { none }
    }

    if @text(entry) is some(text) and before.text(entry) != text { texts[entry] = text }
  }

  texts
}
