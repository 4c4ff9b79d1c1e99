import test_tabs { BrowserTab, css, open_blank_tab, open_tab }
import ./playing { click_on, held, middle_of, open_with, point_to, standing }

with test_tabs

fn tab_with_rod() -> BrowserTab {
  tab = open_tab("/")
  tab.click("Rod")
  click_on(tab, "E7")
  tab
}

test "a chosen section follows the mouse, and a click lays it" {
  tab = open_tab("/")
  tab.click("Crook")
  point_to(tab, "J2")
  expect held(tab) == "I1 I2 J2 K2" and standing(tab, "crook") == ""
  tab.hover(css("h1"))
  expect held(tab) == ""
  click_on(tab, "B8")
  point_to(tab, "J2")
  expect standing(tab, "crook") == "A7 A8 B8 C8" and held(tab) == "A7 A8 B8 C8"
}

test "a section is dragged from the cart, along the hill and off it again" {
  tab = open_tab("/")
  tab.hover("Rod")
  tab.pointer_down()
  tab.hover(css("h2"))
  expect tab.count(css(".dragged")) == 1
  point_to(tab, "E7")
  tab.pointer_up()
  expect standing(tab, "rod") == "D7 E7 F7" and tab.count(css(".dragged")) == 0

  point_to(tab, "F7")
  tab.pointer_down()
  point_to(tab, "K8")
  tab.pointer_up()
  expect standing(tab, "rod") == "I8 J8 K8"

  tab.pointer_down()
  tab.hover(css("h2"))
  tab.pointer_up()
  expect standing(tab, "rod") == "" and tab.count(css(".used")) == 0
}

test "a section that doesn't fit is marked, and isn't laid" {
  tab = tab_with_rod()
  tab.click("Elbow")
  click_on(tab, "E6")
  expect held(tab) == "E5 E6 F6" and standing(tab, "elbow") == ""
  expect tab.attribute(css(".blocked"), "transform") == "translate(180 180)"
}

test "clicking a used section in the cart only picks out its wall" {
  tab = tab_with_rod()
  click_on(tab, "K1")
  expect held(tab) == ""
  tab.click("Rod")
  expect held(tab) == "D7 E7 F7" and standing(tab, "rod") == "D7 E7 F7"
}

fn touch(tab: BrowserTab, name: Str, finger: Int = 1) {
  (x, y) = middle_of(name)
  tab.finger_down(css("#hill"), x, y, finger: finger)
}

fn slide(tab: BrowserTab, name: Str, finger: Int = 1) {
  (x, y) = middle_of(name)
  tab.finger_move(css("#hill"), x, y, finger: finger)
}

test "a tap lays a section, a second finger is ignored, and a canceled drag changes nothing" {
  tab = open_blank_tab()
  tab.add_touch_screen()
  tab.visit("/")
  tab.tap("Rod")
  touch(tab, "E7")
  tab.finger_up()
  expect standing(tab, "rod") == "D7 E7 F7"

  touch(tab, "E7")
  slide(tab, "J3")
  touch(tab, "B8", finger: 2)
  slide(tab, "C8", finger: 2)
  tab.finger_up(finger: 2)
  expect held(tab) == "I3 J3 K3"
  tab.cancel_touch()
  expect standing(tab, "rod") == "D7 E7 F7" and held(tab) == ""
}

test "a press that slips in the cart still chooses the section, and doesn't pull down its wall" {
  tab = tab_with_rod()
  for section in ["Elbow", "Rod"] {
    tab.point_at(section, 10.0, 10.0)
    tab.pointer_down()
    tab.point_at(section, 35.0, 35.0)
    tab.pointer_up()
    expect tab.attribute(section, "aria-pressed") == "true"
  }

  expect standing(tab, "rod") == "D7 E7 F7"
}

test "Escape in the middle of a drag leaves the wall where it stood" {
  tab = tab_with_rod()
  tab.pointer_down()
  point_to(tab, "J3")
  tab.press("escape")
  point_to(tab, "J4")
  tab.pointer_up()
  expect standing(tab, "rod") == "D7 E7 F7" and held(tab) == ""
}

test "on a phone, a tap finds the right square in each corner of the largest hill" {
  tab = open_with(:bare_tops, [])
  tab.resize(375, 720)
  for (name, squares) in [
    ("A1", "A1 B1"), ("Q1", "Q1 R1"), ("A13", "A13 B13"), ("Q13", "Q13 R13"),
  ] {
    tab.click("Stub")
    click_on(tab, name)
    expect standing(tab, "stub") == squares
    tab.click("Put back")
  }
}

test "a press that slips just over a square's border doesn't move the wall" {
  tab = tab_with_rod()
  (x, y) = middle_of("E7")
  tab.point_at(css("#hill"), x + 19.0, y)
  tab.pointer_down()
  tab.point_at(css("#hill"), x + 21.0, y)
  tab.pointer_up()
  expect standing(tab, "rod") == "D7 E7 F7"
}

test "a click with Ctrl doesn't lay the section in hand" {
  tab = open_tab("/")
  tab.click("Rod")
  tab.key_down("ctrl")
  click_on(tab, "E7")
  expect held(tab) == "D7 E7 F7" and standing(tab, "rod") == ""
}

test "a finger that rests on a wall until the menu is asked for doesn't turn it" {
  tab = open_blank_tab()
  tab.add_touch_screen()
  tab.visit("/")
  tab.tap("Rod")
  touch(tab, "J3")
  tab.finger_up()
  touch(tab, "J3")
  point_to(tab, "J3")
  tab.right_click(css("#hill"))
  tab.finger_up()
  expect standing(tab, "rod") == "I3 J3 K3"
}

test "a click on a wall that slips off the rim of the board doesn't pull the wall down" {
  tab = open_tab("/")
  tab.click("Rod")
  click_on(tab, "E8")
  tab.point_at(css("#hill"), 180.0, 343.0)
  tab.pointer_down()
  tab.point_at(css("#hill"), 180.0, 345.0)
  tab.pointer_up()
  expect standing(tab, "rod") == "D8 E8 F8"
}

// Presses at a point of the drawing, and lets go a few pixels away.
fn slip(tab: BrowserTab, x: F64, y: F64, right: F64, down: F64) {
  tab.point_at(css("#hill"), x, y)
  tab.pointer_down()
  tab.point_at(css("#hill"), x + right, y + down)
  tab.pointer_up()
}

test "at each rim of the board, a click lays a section or picks its wall, whichever way it slips" {
  set_time_limit(120s)
  (x, y, turns, squares) = each(
    (380.0, -23.0, 1, "J1 K1 J2"),
    (463.0, 100.0, 2, "J3 K3 K4"),
    (180.0, 343.0, 3, "E7 D8 E8"),
    (-23.0, 300.0, 0, "A7 A8 B8"),
  )

  tab = open_tab("/")
  for (right, down) in [(0.0, 0.0), (2.0, 0.0), (-2.0, 0.0), (0.0, 2.0), (0.0, -2.0)] {
    tab.click("Elbow")
    for _ in 0..turns { tab.press("r") }
    slip(tab, x, y, right, down)
    expect standing(tab, "elbow") == squares
    tab.press("escape")
    slip(tab, x, y, right, down)
    expect standing(tab, "elbow") == squares and held(tab) == squares
    tab.click("Put back")
  }
}

// A tab can't press a second button, so this asks for the menu as the browser does: on the element
// that the drag began on, wherever the pointer is now.
test "a right click turns a section that's being dragged from the cart" {
  tab = open_tab("/")
  tab.hover("Rod")
  tab.pointer_down()
  point_to(tab, "J3")
  tab.fire_event("Rod", "contextmenu")
  tab.pointer_up()
  expect standing(tab, "rod") == "J2 J3 J4"
}

test "in any drag, over the hill or off it, a right click gives the section a quarter turn" {
  set_time_limit(120s)
  (start, turned) = each(("Elbow", "J3 K3 J4"), ("Rod", "J2 J3 J4"), (css("#hill"), "J2 J3 J4"))
  tab = tab_with_rod()
  if start != css("#hill") { tab.hover(start) }
  tab.pointer_down()
  point_to(tab, "J3")
  if each(false, true) { tab.hover(css("h2")) }
  tab.fire_event(start, "contextmenu")
  point_to(tab, "J3")
  expect held(tab) == turned
}
