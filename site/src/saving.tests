// What the page does when a save fails.
import test_tabs { BrowserTab, open_tab }
import ./playing {
  build_small_fold, choose_hill, choose_own_hill, lay, nook_link, own_hills, remove_own_hill,
  run_dog, standing, start_copy,
}
import ./rules/helpers { small_fold }

with test_tabs

const notice = "Your changes couldn't be saved on this device."

fn dismiss_notice(tab: BrowserTab) {
  expect tab.is_visible(notice)
  tab.click("Dismiss")
  expect not tab.is_visible(notice)
}

// Opens the small link, and lays a wall that there's no room to save.
fn fail_a_save(tab: BrowserTab) {
  tab.visit(nook_link(small_fold))
  tab.set_storage_full(true)
  lay(tab, "Rod", "F4")
  dismiss_notice(tab)
}

fn score_seven(tab: BrowserTab) {
  build_small_fold(tab)
  run_dog(tab)
}

fn finish_copy(tab: BrowserTab, title: Str) {
  start_copy(tab)
  tab.type("Title", title)
  score_seven(tab)
  tab.click("Finish")
}

test "a tab saves again once there's room, though another has saved since it failed" {
  set_time_limit(120s)
  tab = open_tab("/")
  fail_a_save(tab)
  tab.set_storage_full(false)
  other = open_tab("/")
  choose_hill(other, "raven_scar")
  other.close()
  score_seven(tab)
  finish_copy(tab, "Mine")
  expect not tab.is_visible(notice)
  tab.reload()
  expect own_hills(tab) == ["Little Nook, Best: 7***", "Mine, 3 sections"]
  choose_own_hill(tab, 1)
  expect standing(tab, "corner") == "D2 D3 B4 C4 D4"
}

test "a tab that saves again doesn't bring back the hill that was removed to make room" {
  set_time_limit(120s)
  tab = open_tab(nook_link(small_fold, "Far Nook"))
  fail_a_save(tab)
  tab.set_storage_full(false)
  remove_own_hill(open_tab("/"), 1)
  score_seven(tab)
  tab.reload()
  expect own_hills(tab) == ["Little Nook, Best: 7***"]
}

test "while saves go on failing, a new best and a finished hill each bring the notice back" {
  set_time_limit(120s)
  tab = open_tab("/")
  fail_a_save(tab)
  build_small_fold(tab)
  expect not tab.is_visible(notice)
  run_dog(tab)
  dismiss_notice(tab)
  run_dog(tab)
  expect not tab.is_visible(notice)
  finish_copy(tab, "Mine")
  expect tab.is_visible(notice)
}
