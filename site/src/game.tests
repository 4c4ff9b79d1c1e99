import test_tabs { css, open_tab }
import ./playing { build_first_fold, choose_hill, lay, report, run_dog, standing }

with test_tabs

test "each hill keeps its own walls, and the page reopens on the last one" {
  tab = open_tab("/")
  lay(tab, "Rod", "E7")
  choose_hill(tab, "raven_scar")
  expect tab.count(css(".cart button")) == 12 and tab.count(css("#hill [data-square]")) == 18 * 13
  expect standing(tab, "rod") == "" and tab.is_disabled("Undo") and tab.is_disabled("Turn")
  lay(tab, "Rod", "P6")
  tab.reload()
  expect tab.texts(css("h2")) == ["Raven Scar"] and standing(tab, "rod") == "O6 P6 Q6"
  choose_hill(tab, "home_paddock")
  expect standing(tab, "rod") == "D7 E7 F7"
}

test "choosing the hill that's being played keeps its report and its undo" {
  tab = open_tab("/")
  build_first_fold(tab)
  run_dog(tab)
  choose_hill(tab, "home_paddock")
  expect report(tab)[0] == "52 points of grazing" and not tab.is_disabled("Undo")
}
