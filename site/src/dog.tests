import test_tabs { BrowserTab, becomes_true, css, open_tab, wait }
import ./hills/place { Place }
import ./playing {
  best_shown, build_first_fold, card_of, choose_hill, lay, open_with, report, run_dog, standing,
}

with test_tabs

// Moves the first fold's east side out a column. That gains 8 points, and builds over the 1 at C7.
fn widen(tab: BrowserTab) {
  lay(tab, "Rod", "H4")
  lay(tab, "Corner", "H8")
  lay(tab, "Crook", "D8")
  lay(tab, "Elbow", "B7", pose: "r r")
}

test "a score earns stars, and says how far off the next one is" {
  tab = open_tab("/")
  expect tab.texts(css(".goals li")) == ["Any fold", "48", "62"] and best_shown(tab) == ("", 0)
  build_first_fold(tab)
  tab.click("Send the dog")
  expect best_shown(tab) == ("", 0)
  tab.click("Skip ahead")
  expect best_shown(tab) == ("Your best: 52", 2) and tab.count(css(".outcome .earned")) == 2
  expect report(tab)[2] == "Find 10 more for the next star."
}

test "a better fold is a new best, and a worse one leaves the best to be put up again" {
  tab = open_tab("/")
  build_first_fold(tab)
  run_dog(tab)
  widen(tab)
  run_dog(tab)
  expect report(tab)[0] == "59 points of grazing"
  expect report(tab)[2] == "A new best! Find 3 more for the next star."
  tab.click("Clear")
  build_first_fold(tab)
  run_dog(tab)
  expect report(tab)[2] == "Your best here is 59."
  tab.click("Your best: 59")
  expect standing(tab, "rod") == "H3 H4 H5" and tab.count(css(".score")) == 0
}

// Sends the dog, and waits until the count has begun but is still under 20.
fn start_count(tab: BrowserTab) {
  tab.set_frame_rate(10)
  tab.click("Send the dog")
  expect becomes_true(5s, () => tab.count(css(".score")) == 1)
  expect tab.texts(css(".score strong"))[0].to_int() is some(figure) and figure < 20
}

test "a fold is kept at its whole score if the player leaves during the count" {
  tab = open_tab("/")
  build_first_fold(tab)
  start_count(tab)
  choose_hill(tab, "raven_scar")
  expect card_of(tab, "home_paddock") == ("Best: 52", 2) and best_shown(tab) == ("", 0)
}

test "a fold is kept at its whole score if the page is reloaded during the count" {
  tab = open_tab("/")
  build_first_fold(tab)
  start_count(tab)
  tab.reload()
  expect best_shown(tab) == ("Your best: 52", 2)
}

test "a fold whose wall is moved during the count can be put up again" {
  tab = open_tab("/")
  build_first_fold(tab)
  start_count(tab)
  lay(tab, "Rod", "K4")
  expect standing(tab, "rod") == "K3 K4 K5" and tab.count(css(".score")) == 0
  tab.click("Your best: 52")
  expect standing(tab, "rod") == "G3 G4 G5"
}

test "a dog who's called off while he's running earns nothing" {
  tab = open_tab("/")
  tab.set_frame_rate(10)
  build_first_fold(tab)
  tab.click("Send the dog")
  wait(1s)
  expect tab.count(css(".running-dog")) == 1
  lay(tab, "Rod", "K4")
  wait(6s)
  expect best_shown(tab) == ("", 0)
  tab.reload()
  expect best_shown(tab) == ("", 0)
}

test "leaving a hill calls the dog off, so its score can't land on another" {
  tab = open_tab("/")
  build_first_fold(tab)
  tab.click("Send the dog")
  choose_hill(tab, "mire_foot")
  wait(6s)
  expect tab.count(css(".running-dog, .counted, .earned")) == 0
}

test "the count doesn't give a new best away, and leaving a worse one doesn't lower it" {
  tab = open_tab("/")
  build_first_fold(tab)
  run_dog(tab)
  widen(tab)
  start_count(tab)
  expect card_of(tab, "home_paddock") == ("Best: 52", 2)
  while tab.is_visible("Skip ahead") {
    expect best_shown(tab) == ("Your best: 52", 2)
    wait(100ms)
  }

  expect best_shown(tab) == ("Your best: 59", 2)
  expect report(tab)[2] == "A new best! Find 3 more for the next star."
  tab.click("Clear")
  build_first_fold(tab)
  start_count(tab)
  choose_hill(tab, "raven_scar")
  expect card_of(tab, "home_paddock") == ("Best: 59", 2)
}

test "during the count, the old best's button puts up the old best, and the new one is kept" {
  tab = open_tab("/")
  build_first_fold(tab)
  run_dog(tab)
  widen(tab)
  start_count(tab)
  tab.click("Your best: 52")
  expect standing(tab, "rod") == "G3 G4 G5"
  tab.click("Your best: 59")
  expect standing(tab, "rod") == "H3 H4 H5"
}

type Interruption = leave | reload | close | redo | clear | change_in_another_tab

test "however and whenever he's interrupted, the fold is kept just if he had finished running" {
  set_time_limit(120s)
  tab = open_with(:home_paddock, Place.home_paddock.original_fold().walls)
  other = open_tab("/")
  tab.set_frame_rate(4)
  tab.click("Clear")
  tab.click("Undo")
  tab.click("Send the dog")

  // His lap takes 2.2 seconds, and time goes on passing during the steps that interrupt him.
  (time, has_finished) = each((1.5s, false), (2.55s, true), (3.3s, true))
  wait(time)
  expect tab.is_visible("Skip ahead") and has_finished == (tab.count(css(".running-dog")) == 0)
  match each(Interruption.all) {
    :leave => choose_hill(tab, "mire_foot")
    :reload => tab.reload()
    :close => tab.close()
    :redo => tab.click("Redo")
    :clear => tab.click("Clear")
    :change_in_another_tab => other.click("Clear")
  }

  wait(2s)
  other.reload()
  if has_finished {
    expect card_of(other, "home_paddock") == ("Best: 68", 3)
  } else {
    expect card_of(other, "home_paddock") == ("4 sections", 0)
  }
}
