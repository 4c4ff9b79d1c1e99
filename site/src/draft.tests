import test_tabs { css, open_tab }
import ./playing {
  best_shown, build_first_fold, build_small_fold, choose_hill, hill_shown, lay, open_nook_draft,
  report, return_to_draft, run_dog, standing, start_copy, start_draft,
}

with test_tabs

test "a draft of thin grass has the size that was asked for, and the dog needs a ewe" {
  tab = open_tab("/")
  start_draft(tab, 7, 6)
  expect tab.count(css("#hill [data-ground=thin]")) == 42
    and tab.count(css("#hill [data-square=G6]")) == 1
  tab.press("d")
  expect tab.is_disabled("Send the dog")
  expect report(tab) == ["This hill needs a ewe. The dog won’t go out without one."]
}

test "a copy has no walls or title, shows no stars, and earns nothing on the hill that it copies" {
  tab = open_tab("/")
  lay(tab, "Elbow", "J3")
  start_copy(tab)
  expect tab.count(css(".cart button")) == 4
    and standing(tab, "elbow") == ""
    and tab.value("Title") == ""
  build_first_fold(tab)
  run_dog(tab)
  expect report(tab) == ["52 points of grazing", "6 lush × 3 + 15 fair × 2 + 4 thin × 1"]
  expect tab.count(css(".star, .goals, .outcome button")) == 0
    and not tab.is_visible("Old shepherd’s fold")
  choose_hill(tab, "home_paddock")
  expect best_shown(tab) == ("", 0)
    and standing(tab, "elbow") == "J2 J3 K3"
    and standing(tab, "rod") == ""
}

test "the draft is saved as it's made, and is replaced only after asking" {
  tab = open_tab("/")
  start_draft(tab, 7, 6)
  tab.type("Title", "Far Field")
  lay(tab, "Rod", "B1")
  tab.reload()
  expect hill_shown(tab) == "Your draft" and standing(tab, "rod") == "A1 B1 C1"
  choose_hill(tab, "raven_scar")
  start_copy(tab)
  tab.click("Cancel")
  tab.reload()
  expect hill_shown(tab) == "Raven Scar"
  return_to_draft(tab)
  expect tab.value("Title") == "Far Field" and standing(tab, "rod") == "A1 B1 C1"
  start_copy(tab)
  tab.click("Replace")
  expect tab.count(css("#hill [data-square]")) == 18 * 13 and tab.is_disabled("Undo")
}

test "two tabs share the draft, and only the title leaves the other's report alone" {
  first = open_nook_draft([])
  second = open_tab("/")
  build_small_fold(first)
  run_dog(second)
  first.type("Title", "Snug")
  expect second.value("Title") == "Snug" and report(second)[0] == "7 points of grazing"
  lay(first, "Stub", "F5")
  expect standing(second, "stub") == "F5 G5" and second.count(css(".score")) == 0
}
