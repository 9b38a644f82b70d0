// The ways to change one or two eggs of a cut, and which of them leave its lids whole.
import ./card { Card, Change }
import ./kit { Kit }

// The egg gets another lid that's on the card, or is uncovered.
pub spec fn is_change(card: Card, change: Change) -> Bool {
  card.tray.has(change.egg)
    and change.mark != card.mark_at(change.egg)
    and (change.mark is none or any egg in card.tray.eggs() { card.mark_at(egg) == change.mark })
}

// One egg changes, or two do, and they're listed in reading order.
pub spec fn is_small(card: Card, changes: [Change]) -> Bool {
  (every change in changes { is_change(card, change) })
    and (changes.size == 1 or (changes.size == 2 and changes[0].egg.comes_before(changes[1].egg)))
}

fn single_changes(card: Card) -> List<Change> {
  claim every change: Change { result.has(change) == is_change(card, change) }

  eggs = card.tray.eggs()
  marks = Set.of(eggs.map(egg => card.mark_at(egg)) + [none]).keys()
  prove every mark: Int? {
    marks.has(mark) == (mark is none or any egg in eggs { card.mark_at(egg) == mark })
  }

  all = eggs.flat_map(egg => marks.map(mark => Change { egg, mark }))
  prove every change: Change {
    all.has(change) == (eggs.has(change.egg) and marks.has(change.mark))
  }

  all.filter(change => change.mark != card.mark_at(change.egg))
}

pub fn small_changes(card: Card) -> List<List<Change>> {
  claim every changes in result { is_small(card, changes) }
  claim every changes: List<Change> {
    if is_small(card, changes) { result.has(changes) }
  }

  singles = single_changes(card)
  var all = List<List<Change>>()
  for done, first in singles {
    invariant every changes: List<Change> {
      if is_small(card, changes) and singles[..done].has(changes[0]) { all.has(changes) }
    }

    all.append(starting_with(first, singles))
  }

  all
}

fn starting_with(first: Change, singles: [Change]) -> List<List<Change>> {
  claim every changes: List<Change> {
    result.has(changes)
      == (changes == [first]
        or (changes.size == 2
          and changes[0] == first
          and singles.has(changes[1])
          and first.egg.comes_before(changes[1].egg)))
  }

  var all: List<List<Change>> = [[first]]
  for second in singles {
    if first.egg.comes_before(second.egg) { all.push([first, second]) }
  }

  all
}

// The lids on a changed card, if they make a kit that has the same letters as `before`, lid for
// lid.
pub fn reshaped(before: Kit, cut: Card) -> Kit? {
  claim if cut.kit() returns kit {
    result == if kit.marks() == before.marks() { some(kit) } else { none }
  }

  kit = cut.kit() catch _ { return none }
  if kit.marks() == before.marks() { kit } else { none }
}
