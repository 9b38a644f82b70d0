import random
import test_tabs { open_tab }
import ./helpers { at }
import ./screen { board, change_two_trays, cut, drawn_cut, first_cut, has_no_history, point }
import ./stored { store_cut }

with test_tabs

const blank_square = "....-....-....-...."

test "each tray has its own Undo and Redo, until a reload" {
  tab = open_tab("/")
  cut(tab, [at(0, 1), at(0, 3)])
  change_two_trays(tab)
  tab.click("Dozen")
  tab.click("Undo")
  expect drawn_cut(tab, :dozen) == "AAAA-A.BB-ACCC"
  tab.click("Undo")
  expect drawn_cut(tab, :dozen) == first_cut
  tab.click("Square")
  expect drawn_cut(tab, :square) == "....-....-....-AAAA"
  tab.click("Undo")
  expect drawn_cut(tab, :square) == blank_square
  tab.click("Dozen")
  tab.click("Redo")
  expect drawn_cut(tab, :dozen) == "AAAA-A.BB-ACCC"
  tab.reload()
  expect has_no_history(tab)
  tab.click("Square")
  expect has_no_history(tab)
}

test "another tab's cut empties just that tray's history, though it isn't open here" {
  first = open_tab("/")
  change_two_trays(first)
  second = open_tab("/")
  second.click("Dozen")
  cut(second, [at(0, 0), at(0, 3)])
  first.click("Undo")
  expect drawn_cut(first, :square) == blank_square
  first.click("Dozen")
  expect drawn_cut(first, :dozen) == "AAAA-....-...." and has_no_history(first)
}

test "another tab that only opens a tray leaves its history alone" {
  first = open_tab("/")
  change_two_trays(first)
  open_tab("/").click("Dozen")
  first.click("Dozen")
  first.click("Undo")
  expect drawn_cut(first, :dozen) == first_cut
}

test "neither Undo nor Redo wipes out a cut that this tab hasn't heard of yet" {
  tab = open_tab("/")
  cut(tab, [at(0, 1), at(0, 3)])
  tab.click("Clear")
  tab.click("Undo")
  store_cut(tab, :dozen, "....-AAAA-....", is_heard: false)
  for label in each("Undo", "Redo", "Clear Undo").words() { tab.click(label) }
  expect drawn_cut(tab, :dozen) == "....-AAAA-...." and tab.is_disabled("Undo")
  tab.reload()
  expect drawn_cut(tab, :dozen) == "....-AAAA-...."
}

test "a stroke is dropped by another tab's cut on its own tray, and by no other" {
  (first, second) = (open_tab("/"), open_tab("/"))
  point(first, board, at(0, 1))
  first.pointer_down()
  point(first, board, at(0, 2))
  second.click("Square")
  cut(second, [at(3, 0), at(3, 3)])
  second.click("Dozen")
  expect drawn_cut(first, :dozen) == "AAAB-A.BB-ACCC"
  second.click("Clear")
  first.pointer_up()
  expect drawn_cut(first, :dozen) == "....-....-...." and has_no_history(first)
}

type Step = open | cut | undo | redo | reload

// What one tab's Undo and Redo should bring back on one tray, with the next of each last.
data Trail { earlier: List<Text> = [], later: List<Text> = [] }

test "two tabs on three trays agree with plain lists of cuts" {
  set_time_limit(2m)
  trays = [Tray.dozen, :square, :flat]
  steps = [Step.open, :open, :open, :cut, :cut, :cut, :undo, :undo, :undo, :redo, :redo, :reload]
  tabs = [open_tab("/"), open_tab("/")]
  var dice = random.new(each(1, 2, 3))
  var cuts = Map.of(trays, it => (it, Card(it).spelled())), trails = Map<(Int, Tray), Trail>()
  var open = [Tray.dozen; 2], last_used = Tray.dozen, actor = 0
  cuts[:dozen] = first_cut
  for _ in 0..70 {
    if dice.below(5) == 0 { actor = 1 - actor }
    (tab, here) = (tabs[actor], open[actor])
    before = copy cuts[here]
    edit trail = trails.get_or_insert((actor, here), Trail {})
    match steps[dice.below(steps.size)] {
      :open => {
        last_used = trays.filter(it => it != here)[dice.below(2)]
        tab.click(last_used.title)
        open[actor] = last_used
      }
      :cut => {
        egg = at(dice.below(here.rows), dice.below(here.columns - 1))
        cut(tab, [egg, egg.plus(at(0, dice.below(2)))])
        cuts[here] = drawn_cut(tab, here)
        if cuts[here] != before { trail = Trail { earlier: trail.earlier + [before] } }
      }
      :undo => {
        tab.press("ctrl+z")
        if trail.earlier.pop() is some(spelling) {
          trail.later.push(before)
          cuts[here] = spelling
        }
      }
      :redo => {
        tab.press("ctrl+shift+z")
        if trail.later.pop() is some(spelling) {
          trail.earlier.push(before)
          cuts[here] = spelling
        }
      }
      :reload => {
        tab.reload()
        trails.retain((key, _) => key.0 != actor)
        open[actor] = last_used
      }
    }

    if cuts[here] != before {
      trails[(1 - actor, here)] = Trail {}
      last_used = here
    }

    for i, watched in tabs {
      expected = trails.get((i, open[i])) else Trail {}
      expect drawn_cut(watched, open[i]) == cuts[open[i]]
      expect watched.is_disabled("Undo") == expected.earlier.is_empty()
      expect watched.is_disabled("Redo") == expected.later.is_empty()
    }
  }
}

test "a tab follows what another tab cuts, and can't undo past it" {
  (first, second) = (open_tab("/"), open_tab("/"))
  cut(second, [at(0, 0)])
  first.click("Clear")
  expect drawn_cut(second, :dozen) == "....-....-...."
  expect second.is_disabled("Undo")
}
