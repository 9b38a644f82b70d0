import test_tabs { css, open_blank_tab, open_tab }

with test_tabs

const flat_puzzle = "/?lids=ABBCCC-ABBCCC-AB.CCC-ACCCCC-ACCCCC&tray=flat"

test "every screen fits a phone" {
  tab = open_blank_tab()
  tab.resize(360, 740)
  tab.visit("/")
  tab.click("Flat")
  for label in ["Show a winning lid", "Show another", "Show another"] { tab.click(label) }
  expect not tab.overflows_horizontally(css("html"))
  tab.visit(flat_puzzle)
  expect not tab.overflows_horizontally(css("html"))
  tab.click("On paper")
  expect not tab.overflows_horizontally(css("html"))
}

test "random use breaks neither screen" {
  set_time_limit(2m)
  for address in ["/", flat_puzzle] { open_tab(address).run_random_steps(40) }
}
