import test_tabs { BrowserTab, css, open_tab }
import ./hills/place { Place }
import ./playing { open_with, point_to, squares_under }
import ./rules/wall { Section }

with test_tabs

test "a section that hangs off the left of the map is crossed where it has no room" {
  tab = open_tab("/")
  tab.click("Rod")
  point_to(tab, "A8")
  expect tab.texts(css(".hint")) == ["Rod won’t fit at A8: it hangs off the map."]
  expect tab.attribute(css(".blocked"), "transform") == "translate(-20 300)"
}

fn is_crossed(tab: BrowserTab, stone: Square) -> Bool {
  tab.count(css(".blocked[transform='translate({stone.x * 40 + 20} {stone.y * 40 + 20})']")) == 1
}

test "in every corner and every pose, a section is crossed just where it's not on free grass" {
  set_time_limit(120s)
  section = each(Section.all)
  hill = Place.the_stray.hill()
  tab = open_with(:the_stray, [])
  tab.press_in(section.label, "enter")
  for _ in 0..hill.height / 2 { tab.press("up") }
  for (arrow, steps) in [("left", 9), ("down", 12), ("right", 17), ("up", 12)] {
    for _ in 0..steps { tab.press(arrow) }
    for key in "r r r f r r r f".words() {
      tab.press(key)
      stones = squares_under(tab, "#hill .held .joints")
      expect stones.size == section.sketch.bytes.count(mark => mark is '#' | '@')
      expect stones.all(stone => is_crossed(tab, stone) != hill.can_bear_wall(stone))
    }
  }
}
