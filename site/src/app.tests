import test_tabs { css, open_tab }
import ./playing { squares_drawn }

with test_tabs

test "the hill is drawn as its map says, with a tuft for each point" {
  tab = open_tab("/")
  expect tab.count(css("#hill [data-square]")) == 11 * 8
  expect tab.attribute(css("#hill [data-square=C4]"), "data-ground") == "spring"
  expect ["A1", "C2", "E2"].map(name => tab.count(css("#hill [data-square={name}] .tuft")))
    == [1, 2, 3]
}

test "the lush grass and the ewes are drawn where the map has them" {
  tab = open_tab("/")
  expect squares_drawn(tab, "#hill .lush") == "E2 F2 E3 F3 H4 I4 H5 I5 D7 E7 D8 E8"
  places = ["D3", "E5"].map(name => tab.attribute(css("[data-ewe={name}]"), "transform") else "")
  expect places[0].starts_with("translate(140 100)") and places[1].starts_with("translate(180 180)")
}

test "clicking about at random breaks nothing" {
  set_time_limit(120s)
  tab = open_tab("/")
  tab.set_frame_rate(4)
  tab.run_random_steps(80)
  expect tab.is_visible("The Widest Sheepfold")
}
