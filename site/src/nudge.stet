// Small changes to a cut that let more eggs be left out.
import ./card { Card, Change }
import ./kit { Kit, make_a_kit }
import ./packing { eggs_freed }
import ./recut { is_small, reshaped, small_changes }
import ./search { Packer }

// The changes are to `card`, and give `cut`, which can leave out `freed` eggs. Only this file can
// make a Nudge, so none promises what hasn't been searched.
pub type Nudge {
  pub readonly card: Card,
  pub readonly changes: List<Change>,
  pub readonly cut: Card,
  pub readonly freed: Int,
}
  claim @cut.tray == @card.tray
  claim is_small(@card, @changes) and identical(@cut, @card.changed(@changes))
  claim @cut.kit().marks() == @card.kit().marks()
  claim @freed == eggs_freed(@cut.kit()) and @freed > eggs_freed(@card.kit())

// The changes leave the same letters as legal lids, and those free more eggs.
spec fn helps(card: Card, kit: Kit, changes: [Change]) -> Bool {
  reshaped(kit, card.changed(changes)) is some(after) and eggs_freed(after) > eggs_freed(kit)
}

spec fn are_in_order(first: Nudge, second: Nudge) -> Bool {
  if first.freed != second.freed { return first.freed > second.freed }
  if first.changes.size != second.changes.size { return first.changes.size < second.changes.size }
  first.cut.spelled() <= second.cut.spelled()
}

// Searches every small change to the end, which takes a while. Fails if the card isn't a kit.
pub fn nudges_for(card: Card) -> List<Nudge> {
  claim succeeds == make_a_kit(card.tray, card.pieces())
  claim if succeeds {
    (every nudge in result { identical(nudge.card, card) })
      and (every j in 0..result.size {
        every i in 0..j { are_in_order(result[i], result[j]) }
      })
  }

  // None is missed.
  claim if succeeds {
    every changes: List<Change> {
      if is_small(card, changes) and helps(card, card.kit(), changes) {
        any nudge in result { nudge.changes == changes }
      }
    }
  }

  kit = card.kit()
  freed_now = count_freed(kit)
  all = small_changes(card)
  var nudges = List<Nudge>()
  for done, changes in all {
    invariant every nudge in nudges { identical(nudge.card, card) }
    invariant every tried in all[..done] {
      if helps(card, kit, tried) {
        any nudge in nudges { nudge.changes == tried }
      }
    }

    cut = card.changed(changes)
    freed = count_freed(reshaped(kit, cut) else continue)
    if freed > freed_now { nudges.push(Nudge { card, changes, cut, freed }) }
  }

  nudges.sorted_by(nudge => (-nudge.freed, nudge.changes.size, nudge.cut.spelled()))
}

fn count_freed(kit: Kit) -> Int {
  claim result == eggs_freed(kit)

  packer = Packer(kit)
  kit.tray.eggs().count(egg => packer.pack(egg) is not none)
}
