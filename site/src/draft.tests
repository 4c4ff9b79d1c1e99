import json
import test_tabs { BrowserTab, css, open_tab, wait }
import ./hills/samples { made_nook, with_thirty_hills }
import ./playing {
  best_shown, build_first_fold, build_small_fold, build_wide_fold, choose_hill, hill_shown, lay,
  open_nook_draft, own_hills, paint, remove_own_hill, report, return_to_draft, run_dog, save_in,
  standing, start_copy, start_draft,
}
import ./rules/helpers { small_fold, wide_fold }

with test_tabs

test "a draft of thin grass has the size that was asked for, and the dog needs a ewe" {
  tab = open_tab("/")
  start_draft(tab, 7, 6)
  expect tab.count(css("#hill [data-ground=thin]")) == 42
    and tab.count(css("#hill [data-square=G6]")) == 1
  tab.press("d")
  expect tab.is_disabled("Send the dog")
  expect report(tab) == ["This hill needs a ewe. The dog won’t go out without one."]
}

test "a copy has no walls or title, shows no stars, and earns nothing on the hill that it copies" {
  tab = open_tab("/")
  lay(tab, "Elbow", "J3")
  start_copy(tab)
  expect tab.count(css(".cart button")) == 4
    and standing(tab, "elbow") == ""
    and tab.value("Title") == ""
  build_first_fold(tab)
  run_dog(tab)
  expect report(tab) == ["52 points of grazing", "6 lush × 3 + 15 fair × 2 + 4 thin × 1"]
  expect tab.count(css(".star, .goals, .outcome button")) == 0
    and not tab.is_visible("Old shepherd’s fold")
  choose_hill(tab, "home_paddock")
  expect best_shown(tab) == ("", 0)
    and standing(tab, "elbow") == "J2 J3 K3"
    and standing(tab, "rod") == ""
}

test "the draft is saved as it's made, and is replaced only after asking" {
  set_time_limit(120s)
  tab = open_tab("/")
  start_draft(tab, 7, 6)
  tab.type("Title", "Far Field")
  lay(tab, "Rod", "B1")
  tab.reload()
  expect hill_shown(tab) == "Your draft" and standing(tab, "rod") == "A1 B1 C1"
  choose_hill(tab, "raven_scar")
  start_copy(tab)
  tab.click("Cancel")
  tab.reload()
  expect hill_shown(tab) == "Raven Scar"
  return_to_draft(tab)
  expect tab.value("Title") == "Far Field" and standing(tab, "rod") == "A1 B1 C1"
  start_copy(tab)
  tab.click("Replace")
  expect tab.count(css("#hill [data-square]")) == 18 * 13 and tab.is_disabled("Undo")
}

// What the page says is missing, which is nothing just when Finish can be pressed.
fn missing(tab: BrowserTab) -> List<Text> {
  if tab.is_disabled("Finish") { tab.texts(css(".finish p")) } else { [] }
}

const no_pass = "It needs a fold that the dog has passed."

fn toggle_sections(tab: BrowserTab, names: Str) {
  tab.click("Choose sections")
  for name in names.words() { tab.click(css("[data-choice={name}]")) }
  tab.click("Done")
}

test "Little Nook is drafted, finished and played" {
  set_time_limit(120s)
  tab = open_tab("/")
  start_draft(tab, 7, 6)
  expect missing(tab) == ["It needs a title.", "It needs a ewe."]
  paint(tab, "Cliff", "E1 A1 A5")
  paint(tab, "Spring", "B2")
  paint(tab, "Lush", "D2 C2 C3")
  paint(tab, "Ewe", "C3")
  toggle_sections(tab, "elbow crook dogleg anvil trough adder thorn stair swan")
  build_wide_fold(tab)
  expect missing(tab) == ["It needs a title.", no_pass]
  run_dog(tab)
  tab.type("Title", "Little Nook, under the old crag")
  expect missing(tab) == ["Its title can have at most 30 characters."]
  tab.type("Title", " Little Nook ")
  expect report(tab) == ["14 points of grazing", "3 lush × 3 + 0 fair × 2 + 5 thin × 1"]
  tab.click("Finish")
  expect (save_in(tab) else "").contains(json.encode(made_nook(wide_fold).plan))
  expect tab.count(css(".cart button:not(.used)")) == 3 and best_shown(tab) == ("", 0)
  expect tab.texts(css(".goals li")) == ["Any fold", "10", "13"] and tab.is_disabled("Undo")
  build_small_fold(tab)
  run_dog(tab)
  expect best_shown(tab) == ("Your best: 7", 1)
  tab.reload()
  expect own_hills(tab) == ["Little Nook, Best: 7*"] and tab.count(css(".notice")) == 0
}

test "a copy that's finished with another fold is another hill" {
  set_time_limit(120s)
  tab = open_nook_draft(wide_fold)
  run_dog(tab)
  tab.click("Finish")
  build_small_fold(tab)
  run_dog(tab)
  start_copy(tab)
  tab.type("Title", "Little Nook")
  build_small_fold(tab)
  run_dog(tab)
  tab.click("Finish")
  expect tab.texts(css(".goals li")) == ["Any fold", "5", "7"]
  build_wide_fold(tab)
  run_dog(tab)
  expect report(tab)[2] == "You’ve beaten the maker’s 7!"
  expect own_hills(tab) == ["Little Nook, Best: 7*", "Little Nook, Best: 14***"]
}

test "the dog has to pass the hill as it now is, and to have finished running" {
  set_time_limit(120s)
  tab = open_nook_draft(wide_fold)
  tab.set_frame_rate(4)
  tab.click("Send the dog")
  expect missing(tab) == [no_pass]
  wait(6s)
  expect not tab.is_disabled("Finish")
  match each("Lush", "Bog", "Ewe", "sections") {
    "sections" => toggle_sections(tab, "swan")
    brush => paint(tab, brush, "D4")
  }

  expect missing(tab) == [no_pass] and tab.count(css(".score")) == 0
  paint(tab, "Bog", "D4 F6")
  run_dog(tab)
  expect missing(tab) == [no_pass]
}

test "a hill that needs no walls can't be finished, with or without one" {
  tab = open_nook_draft([])
  paint(tab, "Boulder", "D2 D4 B4")
  if each(false, true) { lay(tab, "Stub", "F5") }
  run_dog(tab)
  expect report(tab)[0] == "7 points of grazing"
  expect missing(tab) == ["This hill needs no walls, so there’s nothing to solve."]
}

test "a section that's given up takes its wall, which Undo brings back, and the last one stays" {
  tab = open_nook_draft(wide_fold)
  toggle_sections(tab, "stub rod")
  expect tab.count(css(".cart button")) == 1 and tab.count(css("#hill .wall")) == 1
  tab.click("Choose sections")
  expect tab.is_disabled(css("[data-choice=corner]"))
  tab.click("Done")
  tab.click("Undo")
  expect tab.is_visible("2 of 12 sections") and standing(tab, "rod") == "E2 F2 G2"
}

test "with thirty hills, Finish is refused and the draft is kept until there's room" {
  set_time_limit(120s)
  tab = open_nook_draft(small_fold, diary: with_thirty_hills())
  run_dog(tab)
  expect missing(tab) == ["You already have 30 hills of your own. Remove one to make room."]
  remove_own_hill(tab, 30)
  tab.click("Finish")
  expect own_hills(tab)[28..] == ["Nook 29, 3 sections", "Little Nook, 3 sections"]
}
