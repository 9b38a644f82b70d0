import test_tabs { open_tab }
import ./screen { drawn_lids }

test "the page opens on a tray that's already cut" with test_tabs {
  tab = open_tab("/")
  expect drawn_lids(tab, ".picture", :dozen) == "AABB-A.BB-ACCC"
}
