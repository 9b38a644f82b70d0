import random
import test_tabs { BrowserTab, open_tab, role, wait }
import ./helpers { at }
import ./screen {
  all_saved, board, cut, cut_winner, drawn_lids, first_cut, point, record, storage_key, store_cut,
}
import ./tray { par_cut }

with test_tabs

const blank_square = "....-....-....-...."

fn drawn(tab: BrowserTab, on_tray: Tray) -> Text { drawn_lids(tab, board, on_tray) }

fn has_no_history(tab: BrowserTab) -> Bool { tab.is_disabled("Undo") and tab.is_disabled("Redo") }

// Clears the Dozen, and then opens the Square and cuts its last row.
fn change_two_trays(tab: BrowserTab) {
  tab.click("Clear")
  tab.click("Square")
  expect has_no_history(tab)
  cut(tab, [at(3, 0), at(3, 3)])
}

test "each tray has its own Undo and Redo, until a reload" {
  tab = open_tab("/")
  cut(tab, [at(0, 1), at(0, 3)])
  change_two_trays(tab)
  tab.click("Dozen")
  tab.click("Undo")
  expect drawn(tab, :dozen) == "AAAA-A.BB-ACCC"
  tab.click("Undo")
  expect drawn(tab, :dozen) == first_cut
  tab.click("Square")
  expect drawn(tab, :square) == "....-....-....-AAAA"
  tab.click("Undo")
  expect drawn(tab, :square) == blank_square
  tab.click("Dozen")
  tab.click("Redo")
  expect drawn(tab, :dozen) == "AAAA-A.BB-ACCC"
  tab.reload()
  expect has_no_history(tab)
  tab.click("Square")
  expect has_no_history(tab)
}

test "another tab's cut empties just that tray's history, though it isn't open here" {
  first = open_tab("/")
  change_two_trays(first)
  second = open_tab("/")
  second.click("Dozen")
  cut(second, [at(0, 0), at(0, 3)])
  first.click("Undo")
  expect drawn(first, :square) == blank_square
  first.click("Dozen")
  expect drawn(first, :dozen) == "AAAA-....-...." and has_no_history(first)
}

test "another tab that only opens a tray leaves its history alone" {
  first = open_tab("/")
  change_two_trays(first)
  open_tab("/").click("Dozen")
  first.click("Dozen")
  first.click("Undo")
  expect drawn(first, :dozen) == first_cut
}

test "neither Undo nor Redo wipes out a cut that this tab hasn't heard of yet" {
  tab = open_tab("/")
  cut(tab, [at(0, 1), at(0, 3)])
  tab.click("Clear")
  tab.click("Undo")
  store_cut(tab, :dozen, "....-AAAA-....", is_heard: false)
  for label in each("Undo", "Redo", "Clear Undo").words() { tab.click(label) }
  expect drawn(tab, :dozen) == "....-AAAA-...." and tab.is_disabled("Undo")
  tab.reload()
  expect drawn(tab, :dozen) == "....-AAAA-...."
}

test "a stroke is dropped by another tab's cut on its own tray, and by no other" {
  (first, second) = (open_tab("/"), open_tab("/"))
  point(first, board, at(0, 1))
  first.pointer_down()
  point(first, board, at(0, 2))
  second.click("Square")
  cut(second, [at(3, 0), at(3, 3)])
  second.click("Dozen")
  expect drawn(first, :dozen) == "AAAB-A.BB-ACCC"
  second.click("Clear")
  first.pointer_up()
  expect drawn(first, :dozen) == "....-....-...." and has_no_history(first)
}

test "the trays keep their cuts and histories when nothing can be saved" {
  tab = open_tab("/")
  tab.set_storage_full(true)
  change_two_trays(tab)
  tab.click("Dozen")
  expect drawn(tab, :dozen) == "....-....-...."
  tab.click("Undo")
  expect drawn(tab, :dozen) == first_cut
  tab.click("Square")
  expect drawn(tab, :square) == "....-....-....-AAAA" and tab.is_enabled("Undo")
}

test "a failed save is reported until the next one, which saves every tray's cut" {
  tab = open_tab("/")
  tab.set_storage_full(true)
  change_two_trays(tab)
  expect tab.texts(role(:alert)) == ["Your changes couldn't be saved on this device. Dismiss"]
  if each(false, true) {
    tab.click("Dismiss")
    expect tab.count(role(:alert)) == 0
  }

  tab.set_storage_full(false)
  tab.click("Flat")
  expect tab.count(role(:alert)) == 0
  tab.reload()
  tab.click("Dozen")
  expect drawn(tab, :dozen) == "....-....-...."
  tab.click("Square")
  expect drawn(tab, :square) == "....-....-....-AAAA"
}

type Step = open | cut | undo | redo | reload

// What one tab's Undo and Redo should bring back on one tray, with the next of each last.
data Trail { earlier: List<Text> = [], later: List<Text> = [] }

test "two tabs on three trays agree with plain lists of cuts" {
  set_time_limit(2m)
  trays = [Tray.dozen, :square, :flat]
  steps = [Step.open, :open, :open, :cut, :cut, :cut, :undo, :undo, :undo, :redo, :redo, :reload]
  tabs = [open_tab("/"), open_tab("/")]
  var dice = random.new(each(1, 2, 3))
  var cuts = Map.of(trays, it => (it, Card(it).spelled())), trails = Map<(Int, Tray), Trail>()
  var open = [Tray.dozen; 2], last_used = Tray.dozen, actor = 0
  cuts[:dozen] = first_cut
  for _ in 0..70 {
    if dice.below(5) == 0 { actor = 1 - actor }
    (tab, here) = (tabs[actor], open[actor])
    before = copy cuts[here]
    edit trail = trails.get_or_insert((actor, here), Trail {})
    match steps[dice.below(steps.size)] {
      :open => {
        last_used = trays.filter(it => it != here)[dice.below(2)]
        tab.click(last_used.title)
        open[actor] = last_used
      }
      :cut => {
        egg = at(dice.below(here.rows), dice.below(here.columns - 1))
        cut(tab, [egg, egg.plus(at(0, dice.below(2)))])
        cuts[here] = drawn(tab, here)
        if cuts[here] != before { trail = Trail { earlier: trail.earlier + [before] } }
      }
      :undo => {
        tab.press("ctrl+z")
        if trail.earlier.pop() is some(spelling) {
          trail.later.push(before)
          cuts[here] = spelling
        }
      }
      :redo => {
        tab.press("ctrl+shift+z")
        if trail.later.pop() is some(spelling) {
          trail.earlier.push(before)
          cuts[here] = spelling
        }
      }
      :reload => {
        tab.reload()
        trails.retain((key, _) => key.0 != actor)
        open[actor] = last_used
      }
    }

    if cuts[here] != before {
      trails[(1 - actor, here)] = Trail {}
      last_used = here
    }

    for i, watched in tabs {
      expected = trails.get((i, open[i])) else Trail {}
      expect drawn(watched, open[i]) == cuts[open[i]]
      expect watched.is_disabled("Undo") == expected.earlier.is_empty()
      expect watched.is_disabled("Redo") == expected.later.is_empty()
    }
  }
}

const three_lids = "AABB-A.BB-CCCC"

test "a tap at any moment after a win stays in both tabs, and a win that was shown counts" {
  set_time_limit(2m)
  (pressed_after, held_for) = each((0ms, 0ms), (0ms, 1s), (230ms, 20ms), (240ms, 0ms), (1s, 0ms))
  var tabs: List<BrowserTab> = [open_tab("/")]
  if each(false, true) { tabs.push(open_tab("/")) }
  tab = tabs[0]
  cut(tab, [at(2, 1), at(2, 0)])
  wait(pressed_after)
  point(tab, board, at(0, 0))
  tab.pointer_down()
  wait(held_for)
  has_shown_win = tab.is_visible("Always one egg over!")
  expect has_shown_win == (pressed_after + held_for >= 240ms)
  tab.pointer_up()
  wait(1s)
  for watched in tabs {
    expect drawn(watched, :dozen) == ".ABB-D.BB-CCCC"
    expect record(watched, :dozen) == if has_shown_win { "Won with 3 lids" } else { "12 eggs" }
  }

  for spelling in [three_lids, first_cut] {
    tab.click("Undo")
    expect drawn(tab, :dozen) == spelling
  }
}

// Each of these cuts wins, and none has been searched yet.
fn open_on_winners(browser: Str) -> BrowserTab {
  tab = open_tab("/", browser)
  cuts = `"dozen":"` + three_lids + `","square":"` + par_cut(:square) + `"`
  tab.store(:local, storage_key, `{"drafts":{` + cuts + `}}`)
  tab
}

type Deed = find_win | open_tray | ask_for_hint | win_elsewhere | cut_elsewhere

// A tab that saves at the same moment as another has seen nothing of that save. So the late tab
// here has a browser of its own, and what it wrote there is put on top of what the player saved.
test "no save that's made at the same moment takes away the player's cut, history or best" {
  set_time_limit(2m)
  late = open_on_winners("late")
  deed = each(Deed.all)
  if deed is :open_tray | :win_elsewhere | :cut_elsewhere { late.click("Square") }
  if deed is :ask_for_hint { late.click("Show a winning lid") }
  if deed is :cut_elsewhere { late.click("Clear") }
  if deed is :find_win | :win_elsewhere { wait(1s) }
  writes = all_saved(late)
  expect writes.is_empty() == (deed == :ask_for_hint)
  late.close()

  tab = open_on_winners("player")
  cut(tab, [at(1, 0), at(2, 0)])
  cut_winner(tab)
  tab.click("Clear")
  for (key, text) in writes { tab.store(:unsent, key, text) }
  expect drawn(tab, :dozen) == "....-....-...." and tab.is_enabled("Undo")
  tab.reload()
  tab.click("Dozen")
  expect drawn(tab, :dozen) == "....-....-...." and record(tab, :dozen) == "Won with 2 lids"
  expect record(tab, :square) == if deed == :win_elsewhere { "Won with 2 lids" } else { "16 eggs" }
  tab.click("Square")
  expect (drawn(tab, :square) == blank_square) == (deed == :cut_elsewhere)
}

test "a tab that has missed a later win doesn't put an earlier one back as the best" {
  tab = open_on_winners("tab")
  store_cut(tab, :dozen, first_cut, is_heard: false)
  tab.store(:unsent, "{storage_key}/best/dozen", "AAAB-C.BB-CCCB", is_heard: false)
  wait(1s)
  tab.click("Back to your best")
  expect drawn(tab, :dozen) == "AAAB-C.BB-CCCB"
}
