// Earlier versions saved everything as one JSON text, at first in :local and then in :unsent.
import test_tabs { TabStorageArea, css, open_tab }
import ./helpers { at }
import ./notebook { Winners, expect_last_and_best }
import ./screen {
  ask, cut, cut_winner, drawn_cut, open_searched, open_title, record, shows_nothing,
}
import ./stored { Deed, saved_by, store_cut }

const whole_key = "one-egg-over"
const areas = [TabStorageArea.local, :unsent]

test "after any wins, each tray's last cut and its best come back from an earlier version's text" (
  winners: Winners,
) {
  var cuts = Map<Text, Text>(), bests = Map<Text, Text>()
  for winner in winners { cuts[winner.tray.name] = winner.spelling }
  for winner in winners.sorted_by(it => -it.lids) { bests[winner.tray.name] = winner.spelling }
  text = `{"drafts":` + json.encode(cuts) + `,"best_cuts":` + json.encode(bests) + `}`
  expect_last_and_best(json.decode<WholeSave>(text).notebook(), winners)
}

test "what an earlier version saved is carried over, and left as it was" with test_tabs {
  earlier = `{"open_tray":"square","drafts":{"dozen":"AAA.-....-....","square":"AAAA-....-....-...."},"best_cuts":{"dozen":"AAAA-A.BB-ABBB"}}`
  area = each(areas)
  tab = open_tab("/")
  tab.store(area, whole_key, earlier)
  tab.reload()
  cut(tab, [at(3, 0), at(3, 3)])
  tab.reload()
  expect drawn_cut(tab, :square) == "AAAA-....-....-BBBB"
  tab.click("Dozen")
  expect drawn_cut(tab, :dozen) == "AAA.-....-...."
  expect record(tab, :dozen) == "Won with 2 lids" and tab.stored(area, whole_key) == earlier
}

test "a save in :unsent hides all of one in :local, and today's keys hide just their own part"
    with test_tabs {
  tab = open_tab("/")
  tab.store(
    :local,
    whole_key,
    `{"open_tray":"fifteen","drafts":{"fifteen":"AAA..-.....-.....","square":"AAAA-....-....-...."}}`,
  )
  tab.store(
    :unsent,
    whole_key,
    `{"open_tray":"square","drafts":{"square":"....-AAAA-....-....","dozen":"AAA.-....-...."}}`,
  )
  store_cut(tab, :dozen, "....-....-AAAA")
  tab.reload()
  expect open_title(tab) == "Square" and drawn_cut(tab, :square) == "....-AAAA-....-...."
  tab.click("Dozen")
  expect drawn_cut(tab, :dozen) == "....-....-AAAA"
  tab.click("Fifteen")
  expect drawn_cut(tab, :fifteen) == ".....-.....-....."
}

test "an earlier version's best counts only if it wins when it's searched again" with test_tabs {
  tab = open_tab("/")
  tab.store(
    each(areas),
    whole_key,
    `{"best_cuts":{"dozen":".AAA-AAAA-AAAA","square":"AAAA-A.BB-ABBB-ABBB","flat":"A.....-......-......-......-......"}}`,
  )
  if each(false, true) { tab.reload() }
  expect tab.texts(css(".trays small"))
    == ["12 eggs", "15 eggs", "Won with 2 lids", "20 eggs", "25 eggs", "30 eggs"]
  cut_winner(tab)
  expect record(tab, :dozen) == "Won with 2 lids"
}

test "until a tray's cut is saved, one in an earlier version's tab is followed too" with test_tabs {
  tab = open_tab("/")
  tab.store(
    each(areas),
    whole_key,
    `{"drafts":{"dozen":"AAA.-....-....","square":"AAAA-....-....-...."}}`,
  )
  expect drawn_cut(tab, :dozen) == "AAA.-....-...."
  tab.click("Square")
  expect drawn_cut(tab, :square) == "AAAA-....-....-...."
}

test "Do it gives way to a cut in an earlier version's tab that this one hasn't heard of yet"
    with test_tabs {
  tab = open_searched()
  ask(tab)
  newer = `{"open_tray":"dozen","drafts":{"dozen":"....-AAAA-...."}}`
  tab.store(each(areas), whole_key, newer, is_heard: false)
  tab.click("Do it")
  expect drawn_cut(tab, :dozen) == "....-AAAA-...."
  expect shows_nothing(tab) and tab.is_disabled("Undo")
  tab.reload()
  expect drawn_cut(tab, :dozen) == "....-AAAA-...."
}

// None of today's keys is there to begin with, so even a write of what's unchanged would show.
test "a save copies nothing of an earlier version's to today's keys, but what it changes"
    with test_tabs {
  tab = open_tab("/")
  winners = `{"drafts":{"dozen":"AABB-A.BB-CCCC","square":"AAAA-A.BB-ABBB-ABBB"}}`
  tab.store(each(areas), whole_key, winners)
  deed = each(Deed.all)
  expect saved_by(tab, deed).map(entry => "{entry.0} {entry.1 else ""}").join(", ") == match deed {
    :find_win => "one-egg-over/best/dozen AABB-A.BB-CCCC"
    :open_tray => "one-egg-over/open square"
    :ask_for_hint => ""
    :win_elsewhere => "one-egg-over/best/square AAAA-A.BB-ABBB-ABBB, one-egg-over/open square"
    :cut_elsewhere => "one-egg-over/cut/square ....-....-....-...., one-egg-over/open square"
  }
}
