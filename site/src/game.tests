import test_tabs { BrowserTab, becomes_true, css, open_tab, wait }
import ./playing {
  best_shown, build_first_fold, card_of, choose_hill, lay, open_on, open_with, pass_save, report,
  run_dog, save_in, standing,
}

with test_tabs

// Moves the first fold's east side out a column. That gains 8 points, and builds over the 1 at C7.
fn widen(tab: BrowserTab) {
  lay(tab, "Rod", "H4")
  lay(tab, "Corner", "H8")
  lay(tab, "Crook", "D8")
  lay(tab, "Elbow", "B7", pose: "r r")
}

test "a score earns stars, and says how far off the next one is" {
  tab = open_tab("/")
  expect tab.texts(css(".goals li")) == ["Any fold", "48", "62"] and best_shown(tab) == ("", 0)
  build_first_fold(tab)
  tab.click("Send the dog")
  expect best_shown(tab) == ("", 0)
  tab.click("Skip ahead")
  expect best_shown(tab) == ("Your best: 52", 2) and tab.count(css(".outcome .earned")) == 2
  expect report(tab)[2] == "Find 10 more for the next star."
}

test "a better fold is a new best, and a worse one leaves the best to be put up again" {
  tab = open_tab("/")
  build_first_fold(tab)
  run_dog(tab)
  widen(tab)
  run_dog(tab)
  expect report(tab)[0] == "59 points of grazing"
  expect report(tab)[2] == "A new best! Find 3 more for the next star."
  tab.click("Clear")
  build_first_fold(tab)
  run_dog(tab)
  expect report(tab)[2] == "Your best here is 59."
  tab.click("Your best: 59")
  expect standing(tab, "rod") == "H3 H4 H5" and tab.count(css(".score")) == 0
}

// Sends the dog, and waits until the count has begun but is still under 20.
fn start_count(tab: BrowserTab) {
  tab.set_frame_rate(10)
  tab.click("Send the dog")
  expect becomes_true(5s, () => tab.count(css(".score")) == 1)
  expect tab.texts(css(".score strong"))[0].to_int() is some(figure) and figure < 20
}

test "a fold is kept at its whole score if the player leaves during the count" {
  tab = open_tab("/")
  build_first_fold(tab)
  start_count(tab)
  choose_hill(tab, "raven_scar")
  expect card_of(tab, "home_paddock") == ("Best: 52", 2) and best_shown(tab) == ("", 0)
}

test "a fold is kept at its whole score if the page is reloaded during the count" {
  tab = open_tab("/")
  build_first_fold(tab)
  start_count(tab)
  tab.reload()
  expect best_shown(tab) == ("Your best: 52", 2)
}

test "a fold whose wall is moved during the count can be put up again" {
  tab = open_tab("/")
  build_first_fold(tab)
  start_count(tab)
  lay(tab, "Rod", "K4")
  expect standing(tab, "rod") == "K3 K4 K5" and tab.count(css(".score")) == 0
  tab.click("Your best: 52")
  expect standing(tab, "rod") == "G3 G4 G5"
}

test "a dog who's called off while he's running earns nothing" {
  tab = open_tab("/")
  tab.set_frame_rate(10)
  build_first_fold(tab)
  tab.click("Send the dog")
  wait(1s)
  expect tab.count(css(".running-dog")) == 1
  lay(tab, "Rod", "K4")
  wait(6s)
  expect best_shown(tab) == ("", 0)
  tab.reload()
  expect best_shown(tab) == ("", 0)
}

test "the count doesn't give a new best away, and leaving a worse one doesn't lower it" {
  tab = open_tab("/")
  build_first_fold(tab)
  run_dog(tab)
  widen(tab)
  start_count(tab)
  expect card_of(tab, "home_paddock") == ("Best: 52", 2)
  while tab.is_visible("Skip ahead") {
    expect best_shown(tab) == ("Your best: 52", 2)
    wait(100ms)
  }

  expect best_shown(tab) == ("Your best: 59", 2)
  expect report(tab)[2] == "A new best! Find 3 more for the next star."
  tab.click("Clear")
  build_first_fold(tab)
  start_count(tab)
  choose_hill(tab, "raven_scar")
  expect card_of(tab, "home_paddock") == ("Best: 59", 2)
}

test "during the count, the old best's button puts up the old best, and the new one is kept" {
  tab = open_tab("/")
  build_first_fold(tab)
  run_dog(tab)
  widen(tab)
  start_count(tab)
  tab.click("Your best: 52")
  expect standing(tab, "rod") == "G3 G4 G5"
  tab.click("Your best: 59")
  expect standing(tab, "rod") == "H3 H4 H5"
}

type Interruption = leave | reload | close | redo | clear | change_in_another_tab

test "however and whenever he's interrupted, the fold is kept just if he had finished running" {
  set_time_limit(120s)
  tab = open_with(:home_paddock, Place.home_paddock.old_fold().walls)
  other = open_tab("/")
  tab.set_frame_rate(4)
  tab.click("Clear")
  tab.click("Undo")
  tab.click("Send the dog")

  // His lap takes 2.2 seconds, and time goes on passing during the steps that interrupt him.
  (time, has_finished) = each((1.5s, false), (2.55s, true), (3.3s, true))
  wait(time)
  expect tab.is_visible("Skip ahead") and has_finished == (tab.count(css(".running-dog")) == 0)
  match each(Interruption.all) {
    :leave => choose_hill(tab, "mire_foot")
    :reload => tab.reload()
    :close => tab.close()
    :redo => tab.click("Redo")
    :clear => tab.click("Clear")
    :change_in_another_tab => other.click("Clear")
  }

  wait(2s)
  other.reload()
  if has_finished {
    expect card_of(other, "home_paddock") == ("Best: 68", 3)
  } else {
    expect card_of(other, "home_paddock") == ("4 sections", 0)
  }
}

test "the walls and the best score outlast a reload" {
  tab = open_tab("/")
  tab.set_frame_rate(4)
  build_first_fold(tab)
  tab.click("Send the dog")
  wait(6s)
  lay(tab, "Rod", "K4")
  tab.reload()
  expect standing(tab, "rod") == "K3 K4 K5" and tab.is_visible("Your best: 52")
}

test "two tabs on one hill build the same fold, and one's dog is called off by the other's change" {
  (first, second) = (open_tab("/"), open_tab("/"))
  build_first_fold(first)
  first.click("Send the dog")
  lay(second, "Rod", "K4")
  wait(6s)
  expect standing(first, "rod") == "K3 K4 K5" and standing(second, "crook") == "B7 B8 C8 D8"
  expect first.is_disabled("Undo")
    and first.count(css(".score")) == 0
    and best_shown(first) == ("", 0)
}

test "two tabs on different hills leave each other's dog, undo and best score alone" {
  (first, second) = (open_tab("/"), open_tab("/"))
  choose_hill(second, "raven_scar")
  first.set_frame_rate(4)
  build_first_fold(first)
  first.click("Send the dog")
  lay(second, "Rod", "P6")
  wait(6s)
  expect report(first)[0] == "52 points of grazing" and not first.is_disabled("Undo")
  expect best_shown(second) == ("", 0) and not second.is_disabled("Undo")
  first.reload()
  expect standing(first, "rod") == "O6 P6 Q6"
  first.click("Hills")
  expect first.texts(css("[data-place=home_paddock] small")) == ["Best: 52"]
}

test "a tab that hasn't heard of another's walls doesn't save over them" {
  (tab, other) = (open_tab("/"), open_tab("/", browser: "other"))
  build_first_fold(other)
  pass_save(other, tab, is_heard: false)
  lay(tab, "Elbow", "J3")
  tab.reload()
  expect standing(tab, "rod") == "G3 G4 G5" and standing(tab, "elbow") == "J2 J3 K3"
}

test "a wall that's laid just after another tab has saved another hill stays up" {
  (tab, other) = (open_tab("/"), open_tab("/", browser: "other"))
  choose_hill(other, "raven_scar")
  pass_save(other, tab, is_heard: false)
  lay(tab, "Elbow", "J3")
  expect standing(tab, "elbow") == "J2 J3 K3" and not tab.is_disabled("Undo")
}

// The walls on the screen, whether they can be undone, and all that's saved.
fn state_of(tab: BrowserTab) -> (List<Text>, Bool, Text?) {
  walls = ["rod", "elbow", "crook", "corner"].map(section => standing(tab, section))
  (walls, tab.is_disabled("Undo"), save_in(tab))
}

test "whatever changes the walls, a tab that missed a save ends up as one that heard of it" {
  set_time_limit(120s)
  (deaf, hearing) = (open_tab("/"), open_tab("/", browser: "hearing"))
  other = open_tab("/", browser: "other")
  for tab in [deaf, hearing, other] { lay(tab, "Elbow", "J3") }
  if each(false, true) { choose_hill(other, "raven_scar") }

  lay(other, "Rod", "F8")
  keys = each("r", "f", "backspace", "ctrl+z", "enter")
  for tab in [deaf, hearing] {
    if keys == "enter" { tab.press("down") }
    pass_save(other, tab, is_heard: tab == hearing)
    tab.press(keys)
  }

  expect state_of(deaf) == state_of(hearing)
}

test "choosing the hill that's being played keeps its report and its undo" {
  tab = open_tab("/")
  build_first_fold(tab)
  run_dog(tab)
  choose_hill(tab, "home_paddock")
  expect report(tab)[0] == "52 points of grazing" and not tab.is_disabled("Undo")
}

test "saved text that's damaged, or claims a fold that leaks, earns nothing" {
  rod = `{"section":"rod","at":{"x":4,"y":6}}`
  tab = open_on(each("\{oops", `{"entries":[["home_paddock",{"best_walls":[` + rod + "]}]]}"))
  expect best_shown(tab) == ("", 0)
  build_first_fold(tab)
  run_dog(tab)
  expect tab.is_visible("Your best: 52")
}

test "a diary that the first release saved is still read" {
  walls = `[{"section":"crook","at":{"x":2,"y":6},"turns":1,"is_flipped":true}]`
  widest = [
    `{"section":"rod","at":{"x":6,"y":3},"turns":1,"is_flipped":false}`,
    `{"section":"corner","at":{"x":6,"y":7},"turns":0,"is_flipped":true}`,
    `{"section":"crook","at":{"x":2,"y":7},"turns":0,"is_flipped":false}`,
  ]

  entry = `{"walls":` + walls + `,"best_walls":[` + widest.join(",") + "]}"
  tab = open_on(`{"place":"home_paddock","entries":[["home_paddock",` + entry + "]]}")
  expect standing(tab, "crook") == "C6 C7 C8 D8" and tab.is_visible("Your best: 52")
  expect tab.count(css(".damage-notice")) == 0
}

test "the game goes on when nothing can be saved" {
  tab = open_tab("/")
  tab.set_storage_full(true)
  build_first_fold(tab)
  run_dog(tab)
  expect report(tab)[0] == "52 points of grazing"
}

test "what couldn't be saved outlasts a change of hill, and is saved once there's room" {
  tab = open_tab("/")
  tab.set_storage_full(true)
  build_first_fold(tab)
  run_dog(tab)
  tab.click("On to Giant’s Marbles")
  choose_hill(tab, "home_paddock")
  tab.set_storage_full(false)
  lay(tab, "Elbow", "J3")
  tab.reload()
  expect standing(tab, "rod") == "G3 G4 G5" and tab.is_visible("Your best: 52")
}
