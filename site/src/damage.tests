// What the page does with saved text that's damaged.
import json
import test_tabs { BrowserTab, css, open_tab, wait }
import ./hills/samples {
  home_record, raven_record, whole_save, with_a_word_changed, with_two_nooks,
}
import ./playing {
  best_shown, build_first_fold, card_of, choose_hill, hill_shown, lay, notices, open_nook_draft,
  open_on, own_hills, run_dog, save_in, standing, store_save,
}
import ./rules/helpers { wide_fold }

with test_tabs

const notice = "Some saved work couldn’t be read, and has been left out."

fn has_first_fold(tab: BrowserTab) -> Bool {
  ["rod", "corner", "crook"].map(section => standing(tab, section))
    == ["G3 G4 G5", "G6 G7 E8 F8 G8", "B7 B8 C8 D8"]
}

fn has_two_walls(tab: BrowserTab) -> Bool {
  standing(tab, "rod") == "O6 P6 Q6" and standing(tab, "stub") == "J4 K4"
}

fn expect_home_paddock_as_it_was(tab: BrowserTab) {
  expect card_of(tab, "home_paddock") == ("Best: 52", 2)
  choose_hill(tab, "home_paddock")
  expect has_first_fold(tab)
}

test "a first visit and a whole save show no notice" {
  tab = open_tab("/")
  expect hill_shown(tab) == "Home Paddock" and not tab.is_visible(notice)
  build_first_fold(tab)
  run_dog(tab)
  choose_hill(tab, "raven_scar")
  lay(tab, "Rod", "P6")
  lay(tab, "Stub", "J4")
  expect save_in(tab) == whole_save
  tab.reload()
  expect has_two_walls(tab) and not tab.is_visible(notice)
}

test "a wall that can't be read is all that's lost, and the notice goes once the game has saved" {
  damaged = whole_save.replace(`"rod","at":{"x":15`, `"road","at":{"x":15`)
  tab = open_on(damaged)
  expect hill_shown(tab) == "Raven Scar" and standing(tab, "stub") == "J4 K4"
  expect standing(tab, "rod") == "" and tab.is_visible(notice)
  expect card_of(tab, "home_paddock") == ("Best: 52", 2)
  lay(tab, "Rod", "P6")
  wait(10m)
  expect tab.is_visible(notice) and tab.stored(:local, "sheepfold.unread") == damaged
  tab.reload()
  expect has_two_walls(tab) and not tab.is_visible(notice)
  expect_home_paddock_as_it_was(tab)
}

test "if the hill that was being played can't be read, Home Paddock opens" {
  tab = open_on(whole_save.replace(`"place":"raven_scar"`, `"place":"nowhere"`))
  expect hill_shown(tab) == "Home Paddock" and has_first_fold(tab)
  expect best_shown(tab) == ("Your best: 52", 2) and tab.is_visible(notice)
  choose_hill(tab, "raven_scar")
  expect has_two_walls(tab)
}

test "a record that names no known hill is left out" {
  tab = open_on(whole_save.replace(`["raven_scar"`, `["nowhere"`))
  expect hill_shown(tab) == "Raven Scar" and tab.count(css("#hill .wall")) == 0
  expect tab.is_visible(notice)
  expect_home_paddock_as_it_was(tab)
}

test "a best fold that leaks without its lost wall earns nothing, and can be earned again" {
  tab = open_on(
    whole_save.replace(`"best_walls":[{"section":"rod"`, `"best_walls":[{"section":"road"`)
  )
  expect has_two_walls(tab) and tab.is_visible(notice)
  expect card_of(tab, "home_paddock") == ("4 sections", 0)
  choose_hill(tab, "home_paddock")
  expect has_first_fold(tab) and best_shown(tab) == ("", 0)
  run_dog(tab)
  expect best_shown(tab) == ("Your best: 52", 2)
}

test "saved text that's damaged, or claims a fold that leaks, earns nothing" {
  rod = `{"section":"rod","at":{"x":4,"y":6}}`
  tab = open_on(each("\{oops", `{"entries":[["home_paddock",{"best_walls":[` + rod + "]}]]}"))
  expect best_shown(tab) == ("", 0)
  build_first_fold(tab)
  run_dog(tab)
  expect tab.is_visible("Your best: 52")
}

test "text that can't be taken apart starts afresh, with a notice that can be dismissed" {
  tab = open_on("\{oops")
  expect hill_shown(tab) == "Home Paddock" and tab.count(css("#hill .wall")) == 0
  expect tab.is_visible(notice)
  match each("mouse", "enter", "space") {
    "mouse" => tab.click("Dismiss")
    key => tab.press_in("Dismiss", key)
  }

  expect not tab.is_visible(notice)
  lay(tab, "Rod", "E7")
  expect not tab.is_visible(notice) and tab.stored(:local, "sheepfold.unread") == "\{oops"
}

test "text that's damaged a second time is set aside beside the first" {
  tab = open_on("oops")
  lay(tab, "Rod", "E7")
  store_save(tab, "again")
  tab.reload()
  expect notices(tab) == [notice] and tab.count(css("#hill .wall")) == 0
  lay(tab, "Rod", "E7")
  tab.reload()
  expect standing(tab, "rod") == "D7 E7 F7" and notices(tab).is_empty()
  expect tab.stored(:local, "sheepfold.unread") == "oops"
  expect tab.stored(:local, "sheepfold.unread.2") == "again"
}

test "a tab that's open when the text is damaged loses nothing, and its next save mends it" {
  tab = open_on(whole_save)
  damaged = whole_save.replace("rod", "road")
  store_save(tab, damaged, is_heard: each(true, false))
  lay(tab, "Elbow", "F8")
  expect not tab.is_visible(notice) and tab.stored(:local, "sheepfold.unread") == damaged
  tab.reload()
  expect has_two_walls(tab) and not tab.is_visible(notice)
  expect_home_paddock_as_it_was(tab)
}

test "two tabs that open on damaged text both build on what was salvaged" {
  first = open_on(whole_save.replace(`"rod","at":{"x":15`, `"road","at":{"x":15`))
  second = open_tab("/")
  lay(first, "Rod", "P6")
  lay(second, "Elbow", "F8")
  first.reload()
  expect has_two_walls(first) and standing(first, "elbow") == "F7 F8 G8"
  expect second.is_visible(notice) and not first.is_visible(notice)
  expect_home_paddock_as_it_was(first)
}

test "while nothing can be saved, the damaged text stays and so does what was salvaged" {
  damaged = whole_save.replace(`"rod","at":{"x":15`, `"road","at":{"x":15`)
  tab = open_on(damaged)
  tab.set_storage_full(true)
  lay(tab, "Rod", "P6")
  expect has_two_walls(tab) and save_in(tab) == damaged
  tab.set_storage_full(false)
  expect_home_paddock_as_it_was(tab)
  choose_hill(tab, "raven_scar")
  tab.reload()
  expect has_two_walls(tab) and tab.stored(:local, "sheepfold.unread") == damaged
}

test "a wall that's far off the map is left out" {
  tab = open_on(
    whole_save.replace(`"x":15`, `"x":` + each("9007199254740991", "9223372036854775807"))
  )
  expect standing(tab, "stub") == "J4 K4" and standing(tab, "rod") == "" and tab.is_visible(notice)
}

test "whichever word of a record is spoiled, the player is told and the other hill is whole" {
  set_time_limit(120s)
  (record, other) = each((home_record, "raven_scar"), (raven_record, "home_paddock"))
  spoiled = each(with_a_word_changed(record, names: ["road"], values: ["99"]))
  text = whole_save.replace(`"place":"raven_scar"`, "\"place\":\"{other}\"")
  tab = open_on(text.replace(record, spoiled))
  expect tab.is_visible(notice)
  if other == "raven_scar" {
    expect has_two_walls(tab)
  } else {
    expect has_first_fold(tab) and best_shown(tab) == ("Your best: 52", 2)
  }
}

test "a hill whose maker's fold leaks without its lost wall is left out alone" {
  text = json.encode(with_two_nooks())
  (before, some(after)) = text.cut_text(raven_record) else panic("Raven Scar is before the Nooks")
  (start, some(end)) = after.cut_text(`"section":"stub"`) else panic("the maker has a Stub")
  tab = open_on(before + raven_record + start + `"section":"stab"` + end)
  expect tab.is_visible(notice) and own_hills(tab) == ["Little Nook, Best: 14***"]
  expect ["rod", "corner", "stub"].map(section => standing(tab, section))
    == ["E2 F2 G2", "E3 E4 C5 D5 E5", "B5 B6"]
  expect_home_paddock_as_it_was(tab)
  choose_hill(tab, "raven_scar")
  expect has_two_walls(tab)
}

test "a draft loses only a wall that can't be read, and one that can't be read is left out alone" {
  text = save_in(open_nook_draft(wide_fold, diary: with_two_nooks())) else ""
  (hills, some(draft)) = text.cut_text(`"draft"`) else panic("there's a draft")
  word = each(`"section":"stub"`, `"spring"`, `"ewes"`)
  tab = open_on(hills + `"draft"` + draft.replace(word, word.replace("s", "z")))
  expect tab.is_visible(notice)
  expect own_hills(tab) == ["Little Nook, Best: 7*", "Little Nook, Best: 14***"]
  if word.contains("stub") {
    expect hill_shown(tab) == "Your draft" and tab.count(css("#hill .wall")) == 2
  } else {
    expect hill_shown(tab) == "Little Nook" and tab.count(css("#hill .wall")) == 3
  }
}
