// What one tab saves, and what it does when a save fails. See two_tabs.tests and damage.tests too.
import test_tabs { BrowserTab, css, open_tab, wait }
import ./playing {
  build_first_fold, build_small_fold, choose_hill, finish_copy, lay, nook_link, open_on, own_hills,
  report, run_dog, score_seven, standing,
}
import ./rules/helpers { small_fold, wide_fold }

with test_tabs

test "the walls and the best score outlast a reload" {
  tab = open_tab("/")
  tab.set_frame_rate(4)
  build_first_fold(tab)
  tab.click("Send the dog")
  wait(6s)
  lay(tab, "Rod", "K4")
  tab.reload()
  expect standing(tab, "rod") == "K3 K4 K5" and tab.is_visible("Your best: 52")
}

test "a diary that the first release saved is still read" {
  walls = `[{"section":"crook","at":{"x":2,"y":6},"turns":1,"is_flipped":true}]`
  widest = [
    `{"section":"rod","at":{"x":6,"y":3},"turns":1,"is_flipped":false}`,
    `{"section":"corner","at":{"x":6,"y":7},"turns":0,"is_flipped":true}`,
    `{"section":"crook","at":{"x":2,"y":7},"turns":0,"is_flipped":false}`,
  ]

  entry = `{"walls":` + walls + `,"best_walls":[` + widest.join(",") + "]}"
  tab = open_on(`{"place":"home_paddock","entries":[["home_paddock",` + entry + "]]}")
  expect standing(tab, "crook") == "C6 C7 C8 D8" and tab.is_visible("Your best: 52")
  expect tab.count(css(".damage-notice")) == 0
}

test "the game goes on when nothing can be saved" {
  tab = open_tab("/")
  tab.set_storage_full(true)
  build_first_fold(tab)
  run_dog(tab)
  expect report(tab)[0] == "52 points of grazing"
}

test "what couldn't be saved outlasts a change of hill, and is saved once there's room" {
  tab = open_tab("/")
  tab.set_storage_full(true)
  build_first_fold(tab)
  run_dog(tab)
  tab.click("On to Giant’s Marbles")
  choose_hill(tab, "home_paddock")
  tab.set_storage_full(false)
  lay(tab, "Elbow", "J3")
  tab.reload()
  expect standing(tab, "rod") == "G3 G4 G5" and tab.is_visible("Your best: 52")
}

pub const save_notice = "Your changes couldn't be saved on this device."

pub fn dismiss_save_notice(tab: BrowserTab) {
  expect tab.is_visible(save_notice)
  tab.click(css("[role=alert]:not(.success) button", text: "Dismiss"))
  expect not tab.is_visible(save_notice)
}

// Opens the small link, and lays a wall that there's no room to save.
pub fn fail_a_save(tab: BrowserTab) {
  tab.visit(nook_link(small_fold))
  tab.set_storage_full(true)
  lay(tab, "Rod", "F4")
  dismiss_save_notice(tab)
}

test "while saves go on failing, a new best and a finished hill each bring the notice back" {
  set_time_limit(120s)
  tab = open_tab("/")
  fail_a_save(tab)
  build_small_fold(tab)
  expect not tab.is_visible(save_notice)
  run_dog(tab)
  dismiss_save_notice(tab)
  run_dog(tab)
  expect not tab.is_visible(save_notice)
  finish_copy(tab, "Mine")
  expect tab.is_visible(save_notice)
}

test "a best that's earned again once there's room is saved, and the notice goes" {
  tab = open_tab(nook_link(small_fold))
  tab.set_storage_full(true)
  score_seven(tab)
  expect tab.is_visible(save_notice)
  tab.set_storage_full(false)
  run_dog(tab)
  expect not tab.is_visible(save_notice)
  tab.reload()
  expect own_hills(tab) == ["Little Nook, Best: 7***"]
}

test "a best that fails to save behind a sheet has its notice in that sheet" {
  tab = open_tab("/")
  tab.set_frame_rate(4)
  fail_a_save(tab)
  build_small_fold(tab)
  tab.click("Send the dog")
  tab.click("Hills")
  wait(6s)
  expect tab.texts(css(".notice p")) == [save_notice] and tab.count(css("dialog .notice")) == 1
  tab.click("Close")
  dismiss_save_notice(tab)
}
