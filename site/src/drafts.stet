// Each tray's cut, with its own Undo and Redo. They last for as long as the page is open.
import extra/undo
import ./card { Card }
import ./notebook { Notebook }
import ./nudge { Nudge, keeps }
import ./tray { Tray }

// A draft is a card together with its history. Only the card is ever saved.
pub data Draft { card: Card, history: undo.History<Card> = undo.History<Card>.new() }

pub type Drafts { by_tray: List<Draft> }
  claim @by_tray.size == Tray.all.size

pub fn Drafts.new(notebook: Notebook) -> Drafts {
  Drafts { by_tray: Tray.all.map(tray => Draft { card: notebook.cut(tray) }) }
}

pub fn Drafts.on(self, tray: Tray) -> read Draft { @by_tray[Int(tray)] }

spec fn differ_only_on(tray: Tray, before: Drafts, after: Drafts) -> Bool {
  every other: Tray {
    other == tray or identical(after.on(other), before.on(other))
  }
}

// Makes a change as one step. This and the next three return false if there was nothing to do.
pub fn Drafts.replace(edit self, card: Card) -> Bool {
  claim differ_only_on(card.tray, old self, self)

  edit draft = @by_tray[Int(card.tray)]
  if card == draft.card { return false }
  draft.history.record(draft.card)
  draft.card = card
  true
}

// A nudge changes only the cut that it was for, and never the lid that was to be kept.
pub fn Drafts.take_nudge(edit self, nudge: Nudge) -> Bool {
  claim differ_only_on(nudge.card.tray, old self, self)
  claim keeps(nudge.kept, (old self).on(nudge.card.tray).card, @on(nudge.card.tray).card)
  claim if (old self).on(nudge.card.tray).card == nudge.card {
    @on(nudge.card.tray).card == nudge.cut
  } else {
    not result and identical(self, old self)
  }

  @on(nudge.card.tray).card == nudge.card and @replace(nudge.cut)
}

pub fn Drafts.undo(edit self, tray: Tray) -> Bool {
  claim differ_only_on(tray, old self, self)

  edit draft = @by_tray[Int(tray)]
  draft.history.undo(edit draft.card)
}

pub fn Drafts.redo(edit self, tray: Tray) -> Bool {
  claim differ_only_on(tray, old self, self)

  edit draft = @by_tray[Int(tray)]
  draft.history.redo(edit draft.card)
}

// A saved cut that isn't the one here was made in another tab, so its tray starts over from it.
pub fn Drafts.follow(edit self, saved: Card) {
  claim differ_only_on(saved.tray, old self, self)
  claim if saved == (old self).on(saved.tray).card {
    identical(self, old self)
  } else {
    draft = @on(saved.tray)
    identical(draft.card, saved) and not draft.history.can_undo() and not draft.history.can_redo()
  }

  if saved != @on(saved.tray).card { @by_tray[Int(saved.tray)] = Draft { card: saved } }
}
