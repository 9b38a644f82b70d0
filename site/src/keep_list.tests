import test_tabs { BrowserTab, css, open_tab, wait }
import ./helpers { at }
import ./screen {
  ask, board, chosen, cut, drawn_lids, drawn_verdicts, first_cut, flat_cut, open_on, open_searched,
  point, record, said, shows_nothing,
}
import ./stored { all_saved }

with test_tabs

fn choices(tab: BrowserTab) -> List<Text> { tab.texts(css("#keep option")) }

test "the list has the board's letters in order, and starts at No lid" {
  set_time_limit(2m)
  tab = open_searched()
  expect chosen(tab) == "No lid" and choices(tab) == ["No lid", "A", "B", "C"]
  ask(tab)
  expect said(tab)[0] == "Nudge 1 of 21"
  tab.click("Square")
  expect choices(tab) == ["No lid"]
  expect choices(open_on(:dozen, "11DD-1.DD-1B.A")) == ["No lid", "A", "B", "D", "1"]
}

test "only the nudges that keep the lid are offered, and the choice outlasts Do it" {
  set_time_limit(2m)
  tab = open_searched()
  tab.type("Keep", "A")
  ask(tab)
  expect said(tab)
    == ["Nudge 1 of 7", "Give row 2, column 4 to C. Then 12 of 12 eggs can be left out."]
  tab.click("Another")
  expect said(tab) == [
    "Nudge 2 of 7",
    "Uncover row 1, column 3. Give row 2, column 2 to C. Then 12 of 12 eggs can be left out.",
  ]

  tab.click("Do it")
  wait(1s)
  expect drawn_lids(tab, board, :dozen) == "AA.B-ACBB-ACCC" and chosen(tab) == "A"
  expect record(tab, :dozen) == "Won with 3 lids"
}

test "another choice ends the offer, and changes no cut, color, history or save" {
  set_time_limit(2m)
  tab = open_searched()
  has_redo = each(false, true)
  if has_redo {
    for label in ["Clear", "Undo"] { tab.click(label) }
    wait(1s)
  }

  saved = all_saved(tab)
  for (choice, count, change) in [
    ("B", 1, "Give row 3, column 1 to C."),
    ("C", 9, "Give row 1, column 3 to A."),
    ("No lid", 21, "Give row 1, column 3 to A."),
  ] {
    tab.type("Keep", choice)
    expect shows_nothing(tab) and drawn_verdicts(tab, :dozen) == "oooo-xoox-oooo"
    wait(1s)
    expect shows_nothing(tab)
    ask(tab)
    expect said(tab) == ["Nudge 1 of {count}", "{change} Then 12 of 12 eggs can be left out."]
    expect tab.is_disabled("Another") == (count == 1) and tab.count(css(".nudge-mark")) == 1
    expect drawn_lids(tab, board, :dozen) == first_cut
    expect tab.is_disabled("Undo") and tab.is_enabled("Redo") == has_redo
    expect all_saved(tab) == saved
  }
}

test "three nudges on the Flat each leave C where it was" {
  set_time_limit(2m)
  tab = open_on(:flat, flat_cut)
  tab.type("Keep", "C")
  for (count, freed, spelling) in [
    (40, 16, "AABBBB-AA.BBB-ACCBDB-CCCCDD-CCCDDD"),
    (2, 20, "AABBBB-AA.BBB-ACCDDB-CCCCDD-CCCDDD"),
    (1, 22, "AABBBB-AA.BBB-ACCDDB-CCCCDB-CCCDDB"),
  ] {
    ask(tab)
    expect said(tab)[0] == "Nudge 1 of {count}"
    expect said(tab)[1].ends_with("Then {freed} of 30 eggs can be left out.")
    tab.click("Do it")
    wait(1s)
    expect drawn_lids(tab, board, :flat) == spelling
  }
}

test "another choice ends a look with no answer" {
  set_time_limit(2m)
  tab = open_on(:flat, flat_cut)
  tab.type("Keep", "A")
  tab.click("Nudge me")
  expect said(tab) == ["Looking for a nudge…"]
  tab.type("Keep", "B")
  expect shows_nothing(tab)
  wait(10s)
  expect shows_nothing(tab)
  ask(tab)
  expect said(tab) == [
    "Nudge 1 of 33",
    "Give row 3, column 1 to C. Give row 5, column 4 to C. Then 24 of 30 eggs can be left out.",
  ]
}

test "the page names the kept lid when there's no nudge, since there may be one without it" {
  set_time_limit(2m)
  tab = open_on(:dozen, "AABB-AABB-AAB.")
  tab.type("Keep", "B")
  ask(tab)
  expect said(tab) == [
    "No change to one or two eggs frees more while you keep B. Try a bigger change, or keep no lid.",
  ]

  tab.type("Keep", "No lid")
  expect shows_nothing(tab)
  ask(tab)
  expect said(tab)[0] == "Nudge 1 of 1"
}

test "the choice lasts until its letter leaves the board, and doesn't come back with it" {
  set_time_limit(2m)
  tab = open_searched()
  tab.type("Keep", "A")
  cut(tab, [at(0, 1), at(0, 2)])
  expect drawn_lids(tab, board, :dozen) == "AAAB-A.BB-ACCC" and chosen(tab) == "A"
  for label in ["Undo", "Cut from this layout"] {
    tab.click(label)
    wait(1s)
    expect chosen(tab) == "A"
  }

  for label in ["Clear", "Undo", "Undo"] {
    tab.click(label)
    expect chosen(tab) == "No lid"
  }

  wait(1s)
  ask(tab)
  expect said(tab)[0] == "Nudge 1 of 21"
}

test "the choice stays with its letter as other letters come and go" {
  set_time_limit(2m)
  tab = open_searched()
  tab.type("Keep", "C")
  cut(tab, [at(0, 1), at(0, 3), at(1, 3), at(1, 2)])
  expect choices(tab) == ["No lid", "A", "C"] and chosen(tab) == "C"
  cut(tab, [at(2, 2)])
  expect drawn_lids(tab, board, :dozen) == "AAAA-A.AA-AC.B" and chosen(tab) == "C"
}

test "a stroke that covers all of the kept lid ends the choice, even if it's taken back" {
  set_time_limit(2m)
  tab = open_searched()
  tab.type("Keep", "C")
  point(tab, board, at(2, 0))
  tab.pointer_down()
  point(tab, board, at(2, 2))
  expect chosen(tab) == "C"
  point(tab, board, at(2, 3))
  expect chosen(tab) == "No lid" and choices(tab) == ["No lid", "A", "B"]
  tab.press("escape")
  expect drawn_lids(tab, board, :dozen) == first_cut and chosen(tab) == "No lid"
}

test "the choice doesn't outlast another tray, another screen or a reload" {
  set_time_limit(2m)
  tab = open_tab("/?lids=AAAA-A.BB-ABBB&tray=dozen")
  tab.click("Cut your own lids")

  // The Fifteen gets an A too, so it isn't the letter's going that ends the choice.
  tab.click("Fifteen")
  cut(tab, [at(0, 0), at(0, 2)])
  for way in ["tray", "screen", "reload"] {
    tab.click("Dozen")
    tab.type("Keep", "A")
    tab.click("Dozen")
    expect chosen(tab) == "A"
    match way {
      "tray" => {
        tab.click("Fifteen")
        expect chosen(tab) == "No lid" and choices(tab) == ["No lid", "A"]
        tab.click("Dozen")
      }
      "screen" => {
        tab.back()
        tab.forward()
      }
      else => tab.reload()
    }

    wait(1s)
    expect chosen(tab) == "No lid"
    ask(tab)
    expect said(tab)[0] == "Nudge 1 of 21"
  }
}

test "each tab has its own choice, which another ends only by removing its letter" {
  set_time_limit(2m)
  first = open_searched()
  first.type("Keep", "A")
  second = open_searched()
  expect chosen(second) == "No lid"
  second.type("Keep", "B")
  for label in ["Fifteen", "Dozen"] { second.click(label) }
  cut(second, [at(0, 1), at(0, 2)])
  expect drawn_lids(first, board, :dozen) == "AAAB-A.BB-ACCC" and chosen(first) == "A"
  for label in ["Clear", "Undo"] { second.click(label) }
  expect drawn_lids(first, board, :dozen) == "AAAB-A.BB-ACCC" and chosen(first) == "No lid"
}

test "the list works by the keys, keeps the focus, and follows an Undo that's pressed in it" {
  set_time_limit(2m)
  tab = open_searched()
  expect tab.name_of(css("#keep")) == "Keep"
  cut(tab, [at(1, 1)])
  tab.press_in("Keep", "end")
  expect chosen(tab) == "D"
  tab.press("ctrl+z")
  expect chosen(tab) == "No lid" and choices(tab) == ["No lid", "A", "B", "C"]
  wait(1s)
  for key in ["down", "tab", "enter"] { tab.press(key) }
  wait(1s)
  expect said(tab)[0] == "Nudge 1 of 7"
  for key in ["tab", "tab", "tab", "tab", "down"] { tab.press(key) }
  expect chosen(tab) == "B" and shows_nothing(tab) and tab.is_focused("Keep")
}
