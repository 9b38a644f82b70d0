// How the page tests reach what's saved under today's keys. These copies of the keys are apart from
// the page's, so that a change to those is noticed. Only earlier_saves.tests has the older formats.
import test_tabs { BrowserTab, wait }
import ./tray { Tray }

pub const open_key = "one-egg-over/open"

// Each of these three saves as another tab would.
pub fn store_open_tray(tab: BrowserTab, name: Str) { tab.store(:unsent, open_key, name) }

pub fn store_cut(tab: BrowserTab, tray: Tray, spelling: Str, is_heard: Bool = true) {
  tab.store(:unsent, "one-egg-over/cut/{tray.name}", spelling, is_heard: is_heard)
}

pub fn store_best(tab: BrowserTab, tray: Tray, spelling: Str, is_heard: Bool = true) {
  tab.store(:unsent, "one-egg-over/best/{tray.name}", spelling, is_heard: is_heard)
}

// Each key that's saved, with its text.
pub fn all_saved(tab: BrowserTab) -> List<(Text, Text?)> {
  tab.stored_keys(:unsent).map(key => (key, tab.stored(:unsent, key)))
}

// What a tab may do on the Dozen and the Square, if both have a winner that's yet to be searched.
pub type Deed = find_win | open_tray | ask_for_hint | win_elsewhere | cut_elsewhere

// Returns the keys that the deed added or changed, with their texts.
pub fn saved_by(tab: BrowserTab, deed: Deed) -> List<(Text, Text?)> {
  before = all_saved(tab)
  if deed is :open_tray | :win_elsewhere | :cut_elsewhere { tab.click("Square") }
  if deed is :ask_for_hint { tab.click("Show a winning lid") }
  if deed is :cut_elsewhere { tab.click("Clear") }
  if deed is :find_win | :win_elsewhere { wait(1s) }
  all_saved(tab).filter(entry => not before.has(entry))
}
