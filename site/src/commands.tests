import test_tabs { css, open_tab }
import ./playing { click_on, held, lay, point_to, standing }

with test_tabs

test "a section is laid from the keyboard" {
  tab = open_tab("/")
  tab.press_in("Crook", "enter")
  expect held(tab) == "E4 E5 F5 G5"
  expect tab.texts(css(".hint")) == ["Crook won’t fit at F5: a ewe is in the way."]
  tab.press("r")
  expect held(tab) == "F4 G4 F5 F6"
  tab.press("f")
  expect held(tab) == "E4 F4 F5 F6"
  for key in ["right", "right", "down", "left", "up"] { tab.press(key) }
  expect tab.texts(css(".hint")) == ["Crook fits at G5."] and standing(tab, "crook") == ""
  tab.press("enter")
  expect standing(tab, "crook") == "F4 G4 G5 G6"
  expect tab.texts(css(".hint")) == ["Crook laid at G5."]
}

test "Escape gives up a move, and Backspace puts the wall in the cart" {
  tab = open_tab("/")
  lay(tab, "Rod", "E7")
  tab.press("down")
  tab.press("escape")
  expect standing(tab, "rod") == "D7 E7 F7" and held(tab) == ""
  tab.press_in("Rod", "enter")
  tab.press("backspace")
  expect standing(tab, "rod") == ""
}

test "the buttons turn and flip a wall where it stands" {
  tab = open_tab("/")
  expect tab.is_disabled("Turn") and tab.is_disabled("Flip") and tab.is_disabled("Put back")
  lay(tab, "Elbow", "J3")
  tab.click("Turn")
  expect standing(tab, "elbow") == "J3 K3 J4"
  tab.click("Flip")
  expect standing(tab, "elbow") == "I3 J3 J4"
  tab.click("Put back")
  expect standing(tab, "elbow") == ""
}

test "Clear can be undone, and redone" {
  tab = open_tab("/")
  expect tab.is_disabled("Undo") and tab.is_disabled("Clear")
  lay(tab, "Rod", "E7")
  lay(tab, "Elbow", "J3")
  tab.click("Clear")
  expect tab.count(css("#hill .wall")) == 0
  tab.press("ctrl+z")
  expect tab.count(css("#hill .wall")) == 2
  tab.click("Undo")
  expect standing(tab, "rod") == "D7 E7 F7" and standing(tab, "elbow") == ""
  tab.click("Redo")
  expect standing(tab, "elbow") == "J2 J3 K3"
}

test "the right button turns the section in hand, or the wall that it's on" {
  tab = open_tab("/")
  tab.click("Rod")
  point_to(tab, "J3")
  tab.right_click(css("#hill"))
  expect held(tab) == "J2 J3 J4" and standing(tab, "rod") == ""
  click_on(tab, "J3")
  tab.press("escape")
  point_to(tab, "J3")
  tab.right_click(css("#hill"))
  expect standing(tab, "rod") == "I3 J3 K3"
}
