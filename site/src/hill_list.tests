import json
import test_tabs { css, open_tab, wait }
import ./hills/samples { with_two_nooks }
import ./playing {
  best_shown, choose_own_hill, hill_shown, nook_link, open_on, own_hills, remove_own_hill, report,
  run_dog, standing, start_copy,
}
import ./rules/helpers { small_fold }

with test_tabs

test "a player's hills are listed oldest first, and the maker takes the old shepherd's place" {
  tab = open_on(json.encode(with_two_nooks()))
  expect own_hills(tab) == ["Little Nook, Best: 7*", "Little Nook, Best: 14***"]
  choose_own_hill(tab, 1)
  expect tab.texts(css(".goals li")) == ["Any fold", "10", "13"]
  tab.click("Maker’s fold")
  expect tab.is_visible("14 points") and not tab.screen().contains("shepherd")
  tab.click("Close")
  run_dog(tab)
  tab.click("On to Little Nook")
  run_dog(tab)
  expect report(tab)[2] == "You’ve beaten the maker’s 7!" and tab.count(css(".outcome button")) == 0
}

test "a hill is removed only after asking, and the others keep what they had" {
  tab = open_on(json.encode(with_two_nooks()))
  remove_own_hill(tab, 1, answer: "Cancel")
  expect own_hills(tab).size == 2
  remove_own_hill(tab, 1)
  expect own_hills(tab) == ["Little Nook, Best: 14***"] and standing(tab, "stub") == "B5 B6"
  remove_own_hill(tab, 1)
  expect hill_shown(tab) == "Home Paddock" and best_shown(tab) == ("Your best: 52", 2)
}

test "the list counts the player's hills, and gives the draft's title once it has one" {
  set_time_limit(120s)
  tab = open_tab("/")
  tab.click("Hills")
  expect tab.texts(css(".own hgroup p")) == ["None yet. Make one, or open a friend’s link."]
  tab.visit(nook_link(small_fold))
  start_copy(tab)
  for (title, shown) in [("  ", "Untitled"), ("Mine", "Mine")] {
    tab.type("Title", title)
    tab.click("Hills")
    expect tab.texts(css(".own hgroup p")) == ["1 of 30"]
    expect tab.texts(css(".draft-card :is(strong, small)")) == [shown, "Your draft"]
    tab.click("Close")
  }
}
