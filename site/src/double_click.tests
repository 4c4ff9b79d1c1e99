// The rest of a double click does nothing to what its first click uncovered.
import test_tabs { BrowserTab, css, open_tab }
import ./playing { click_on, ground_on, nook_link, squares_drawn }
import ./rules/helpers { small_fold }

with test_tabs

fn open_make_a_hill(tab: BrowserTab) {
  tab.click("Hills")
  tab.click("Make a hill")
}

fn lush(tab: BrowserTab) -> Text { squares_drawn(tab, "#hill .lush") }

test "a double click that starts a draft or closes its sections paints nothing" {
  set_time_limit(120s)
  tab = open_tab(nook_link(small_fold))
  tab.resize(1280, 900)
  open_make_a_hill(tab)
  tab.double_click("Start with a copy")
  expect ground_on(tab, "G5") == "thin" and tab.is_disabled("Undo")
  click_on(tab, "G5")
  expect lush(tab) == "C2 D2 C3 G5"
  tab.click("Choose sections")
  tab.double_click("Done")
  expect lush(tab) == "C2 D2 C3 G5"
  open_make_a_hill(tab)
  tab.click("Start with thin grass")
  tab.double_click("Replace")
  expect tab.count(css("#hill [data-ground=thin]")) == 12 * 9 and tab.is_disabled("Undo")
}
