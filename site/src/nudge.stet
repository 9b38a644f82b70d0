// Small changes to a cut that let more eggs be left out.
import ./card { Card, Change }
import ./grid { Cell }
import ./kit { Kit, make_a_kit }
import ./packing { eggs_freed }
import ./recut { is_small, reshaped, small_changes }
import ./search { Packer }

// The changes are to `card`, and give `cut`, which can leave out `freed` eggs. They leave alone the
// lid whose mark is `kept`. Only this file can make a Nudge, so none promises what hasn't been
// searched.
pub type Nudge {
  pub readonly card: Card,
  pub readonly kept: Int?,
  pub readonly changes: List<Change>,
  pub readonly cut: Card,
  pub readonly freed: Int,
}
  claim @cut.tray == @card.tray
  claim is_small(@card, @changes) and identical(@cut, @card.changed(@changes))
  claim @cut.kit().marks() == @card.kit().marks()
  claim @freed == eggs_freed(@cut.kit()) and @freed > eggs_freed(@card.kit())
  claim keeps(@kept, @card, @cut)

// The kept lid, if there is one, covers exactly the same eggs on both cards.
pub spec fn keeps(kept: Int?, before: Card, after: Card) -> Bool {
  kept is none or every egg: Cell {
    (after.mark_at(egg) == kept) == (before.mark_at(egg) == kept)
  }
}

// The changes leave the kept lid as it is and the same letters as legal lids, and those free more
// eggs.
spec fn helps(card: Card, kept: Int?, kit: Kit, changes: [Change]) -> Bool {
  keeps(kept, card, card.changed(changes))
    and reshaped(kit, card.changed(changes)) is some(after)
    and eggs_freed(after) > eggs_freed(kit)
}

spec fn are_in_order(first: Nudge, second: Nudge) -> Bool {
  if first.freed != second.freed { return first.freed > second.freed }
  if first.changes.size != second.changes.size { return first.changes.size < second.changes.size }
  first.cut.spelled() <= second.cut.spelled()
}

// Searches to the end every small change that leaves the kept lid alone, which takes a while. Fails
// if the card isn't a kit.
pub fn nudges_for(card: Card, kept: Int?) -> List<Nudge> {
  claim succeeds == make_a_kit(card.tray, card.pieces())
  claim if succeeds {
    (every nudge in result { identical(nudge.card, card) and nudge.kept == kept })
      and (every j in 0..result.size {
        every i in 0..j { are_in_order(result[i], result[j]) }
      })
  }

  // None is missed.
  claim if succeeds {
    every changes: List<Change> {
      if is_small(card, changes) and helps(card, kept, card.kit(), changes) {
        any nudge in result { nudge.changes == changes }
      }
    }
  }

  kit = card.kit()
  freed_now = count_freed(kit)
  all = small_changes(card)
  var nudges = List<Nudge>()
  for done, changes in all {
    invariant every nudge in nudges { identical(nudge.card, card) and nudge.kept == kept }
    invariant every tried in all[..done] {
      if helps(card, kept, kit, tried) {
        any nudge in nudges { nudge.changes == tried }
      }
    }

    cut = card.changed(changes)
    if kept is some(mark) and changes.any(change => touches(card, change, mark)) { continue }
    freed = count_freed(reshaped(kit, cut) else continue)
    if freed > freed_now { nudges.push(Nudge { card, kept, changes, cut, freed }) }
  }

  nudges.sorted_by(nudge => (-nudge.freed, nudge.changes.size, nudge.cut.spelled()))
}

// The change gives an egg to the lid that has this mark, or takes one from it.
fn touches(card: Card, change: Change, mark: Int) -> Bool {
  change.mark == mark or card.mark_at(change.egg) == mark
}

fn count_freed(kit: Kit) -> Int {
  claim result == eggs_freed(kit)

  packer = Packer(kit)
  kit.tray.eggs().count(egg => packer.pack(egg) is not none)
}
