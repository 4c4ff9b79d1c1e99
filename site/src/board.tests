import test_tabs { css, open_tab }
import ./playing { point_to }

with test_tabs

test "a section that hangs off the left of the map is crossed where it has no room" {
  tab = open_tab("/")
  tab.click("Rod")
  point_to(tab, "A8")
  expect tab.texts(css(".hint")) == ["Rod won’t fit at A8: it hangs off the map."]
  expect tab.attribute(css(".blocked"), "transform") == "translate(-20 300)"
}
