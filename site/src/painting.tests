import test_tabs { BrowserTab, css, open_blank_tab, open_tab }
import ./playing {
  build_small_fold, choose_hill, click_on, ground_on, held, hint_shown, middle_of, nook_link,
  open_nook_draft, paint, point_to, report, return_to_draft, run_dog, standing, start_copy,
  start_draft, trail,
}
import ./rules/helpers { small_fold, wide_fold }

with test_tabs

test "a stroke removes the report, and one Undo brings back all that it displaced" {
  tab = open_nook_draft(wide_fold)
  run_dog(tab)
  paint(tab, "Lush", "D4")
  expect tab.count(css(".score")) == 0
  run_dog(tab)
  expect report(tab)[0] == "16 points of grazing"
  paint(tab, "Boulder", "C3 E3")
  expect ground_on(tab, "B3 C3 D3 E3 F3") == "thin boulder boulder boulder thin"
  expect tab.count(css("#hill [data-ewe]")) == 0 and standing(tab, "corner") == ""
  expect tab.count(css(".cart .used")) == 2 and tab.is_visible("This hill needs a ewe.")
  tab.click("Undo")
  expect ground_on(tab, "C3 D3 E3 D4") == "lush thin thin lush"
  expect tab.count(css("#hill [data-ewe=C3]")) == 1 and standing(tab, "corner") == "E3 E4 C5 D5 E5"
  tab.click("Redo")
  tab.reload()
  expect ground_on(tab, "C3 D3 E3") == "boulder boulder boulder" and standing(tab, "corner") == ""
}

test "a stroke shows as it's made, and paints nothing while it's off the hill" {
  tab = open_nook_draft(wide_fold)
  tab.click("Bog")
  point_to(tab, "G2")
  tab.pointer_down()
  expect ground_on(tab, "G2") == "bog" and standing(tab, "rod") == ""
  for name in ["I2", "I5", "F5"] { point_to(tab, name) }
  tab.pointer_up()
  expect ground_on(tab, "G2 G3 G4 G5 F5") == "bog thin thin bog bog"
}

test "a ewe is refused on the edge and on the spring, and a second press removes one" {
  tab = open_nook_draft([])
  paint(tab, "Ewe", "G4")
  expect hint_shown(tab) == "A ewe can’t stand on the edge."
  click_on(tab, "B2")
  expect hint_shown(tab) == "A ewe can only stand on grass." and tab.is_disabled("Undo")
  click_on(tab, "D4")
  click_on(tab, "C3")
  expect tab.attribute(css("#hill [data-ewe]"), "data-ewe") == "D4"
}

test "the dog names each ewe that has lost her spring, and a seventh is refused" {
  set_time_limit(120s)
  tab = open_tab(nook_link(small_fold))
  start_copy(tab)
  paint(tab, "Thin", "B2")
  paint(tab, "Ewe", "C2")
  build_small_fold(tab)
  run_dog(tab)
  expect report(tab)
    == ["Closed, but short of water", "The ewes at C3 and C2 can’t reach a spring."]
  for square in ["B2", "B3", "E2", "E3", "E4"] { paint(tab, "Ewe", square) }
  expect hint_shown(tab) == "A hill has room for only six ewes."
  expect tab.count(css("#hill [data-ewe]")) == 6
}

test "the keyboard paints and places ewes, and leaves the title its own keys" {
  tab = open_nook_draft([])
  tab.press_in("Fair", "enter")
  for key in "enter down down down enter left".words() { tab.press(key) }
  expect ground_on(tab, "D4 D5 D6") == "fair thin fair"
  expect hint_shown(tab) == "C6: thin grass. Press or drag to paint fair grass."
  tab.press_in("Ewe", "enter")
  for key in ["up", "enter"] { tab.press(key) }
  tab.press_in("Title", "d")
  expect tab.count(css("#hill [data-ewe=C5]")) == 1 and tab.is_visible("Send the dog")
  tab.type("Title", "Snug")
  tab.click("Undo")
  expect tab.count(css("#hill [data-ewe]")) == 1 and tab.value("Title") == "Snug"
}

test "walls can be moved again once the brush is put down, or on another hill" {
  tab = open_nook_draft(wide_fold)
  tab.click("Bog")
  if each(true, false) { tab.click("Walls") } else { tab.press("escape") }
  click_on(tab, "F2")
  expect held(tab) == "E2 F2 G2"
  tab.click("Bog")
  choose_hill(tab, "home_paddock")
  click_on(tab, "K1")
  expect ground_on(tab, "K1") == "thin"
}

test "a finger paints on from a wall that it has displaced, and a canceled stroke changes nothing" {
  tab = open_blank_tab()
  tab.add_touch_screen()
  tab.visit("/")
  start_draft(tab, 7, 6)
  tab.tap("Rod")
  click_on(tab, "B2")
  tab.tap("Cliff")
  tab.finger_down(css("#hill"), middle_of("B2").0, middle_of("B2").1)
  for name in ["D2", "D4"] {
    tab.finger_move(css("#hill"), middle_of(name).0, middle_of(name).1)
  }

  if each(true, false) {
    tab.finger_up()
    tab.reload()
    expect ground_on(tab, "B2 C2 D2 D3 D4 C3") == "cliff cliff cliff cliff cliff thin"
  } else {
    tab.cancel_touch()
    expect tab.count(css("#hill [data-ground=thin]")) == 42 and standing(tab, "rod") == "A2 B2 C2"
  }
}

test "the dog shows the bog that no walls could close, and it's still there after a reload" {
  tab = open_nook_draft([])
  paint(tab, "Bog", "D4 F6")
  run_dog(tab)
  expect report(tab)[..2]
    == ["No walls could close this hill", "No wall can stand on the way out by C3, D4, E5 and F6"]
  expect trail(tab, "[data-leak='1']") == "C3 D4 E5 F6"
  choose_hill(tab, "raven_scar")
  tab.reload()
  return_to_draft(tab)
  expect ground_on(tab, "D4 E5 F6") == "bog bog bog"
    and tab.count(css("#hill [data-ground=bog]")) == 3
}

test "a stroke that a link breaks off leaves no mark on either hill" {
  tab = open_nook_draft([])
  tab.click("Bog")
  point_to(tab, "F4")
  tab.pointer_down()
  tab.visit(nook_link(wide_fold))
  tab.pointer_up()
  expect tab.is_visible("Maker’s fold") and ground_on(tab, "F4") == "thin"
  return_to_draft(tab)
  expect ground_on(tab, "F4") == "thin"
}

test "clicking about on a draft at random breaks nothing" {
  set_time_limit(120s)
  tab = open_nook_draft(wide_fold)
  tab.set_frame_rate(4)
  tab.run_random_steps(80)
  expect tab.is_visible("The Widest Sheepfold") and tab.count(css(".notice")) == 0
}
