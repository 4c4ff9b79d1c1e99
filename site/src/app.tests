import test_tabs { css, open_tab }

with test_tabs

test "the hill is drawn as its map says, with a tuft for each point" {
  tab = open_tab("/")
  expect tab.count(css("#hill [data-square]")) == 11 * 8
  expect tab.attribute(css("#hill [data-square=C4]"), "data-ground") == "spring"
  expect ["A1", "C2", "E2"].map(name => tab.count(css("#hill [data-square={name}] .tuft")))
    == [1, 2, 3]
}
