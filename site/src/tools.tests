import test_tabs { css, open_tab }
import ./playing { build_small_fold, hint_shown, nook_link, point_to }
import ./rules/helpers { small_fold, wide_fold }

with test_tabs

test "the hint says what to do next, and what's in the way" {
  tab = open_tab(nook_link(small_fold))
  build_small_fold(tab)
  tab.press("escape")
  expect hint_shown(tab) == "Drag a wall to move it, or pick one to turn or flip."
  tab.click("Rod")
  expect hint_shown(tab) == "Rod in hand. Choose a place for it on the hill."
  for (square, words) in [
    ("D5", "Rod fits at D5."),
    ("E3", "Rod won’t fit at E3: the Corner is in the way."),
    ("F1", "Rod won’t fit at F1: a cliff is in the way."),
    ("C2", "Rod won’t fit at C2: a spring is in the way."),
  ] {
    point_to(tab, square)
    expect hint_shown(tab) == words
  }
}
