import test_tabs { css, open_tab, wait }
import ./playing { build_first_fold, build_small_fold, lay, nook_link, run_dog, standing }
import ./rules/helpers { small_fold }

with test_tabs

test "a sound fold leads on to the next hill, and is shown among the hills" {
  tab = open_tab("/")
  build_first_fold(tab)
  run_dog(tab)
  tab.click("On to Giant’s Marbles")
  expect tab.texts(css("h2")) == ["Giant’s Marbles"] and tab.count(css(".score, .counted")) == 0
  tab.click("Hills")
  expect tab.texts(css(".hill-card small"))[..3] == ["Best: 52", "7 sections", "10 sections"]
  expect tab.count(css(".hill-card .earned")) == 2
  expect tab.count(css("[data-place=home_paddock] .stonework")) == 3
}

test "the old shepherd's fold is shown only when it's asked for, and leaves the player's alone" {
  tab = open_tab("/")
  lay(tab, "Rod", "E7")
  tab.click("Old shepherd’s fold")
  expect tab.is_visible("68 points") and tab.count(css("dialog .stonework")) == 0
  tab.click("Show me how")
  expect tab.count(css("dialog .stonework")) == 4
  tab.press("r")
  tab.click("Close")
  expect standing(tab, "rod") == "D7 E7 F7" and tab.count(css("dialog")) == 0
}

test "the picture of a fold is named for whoever built it" {
  (address, opener, name) = each(
    (nook_link(small_fold), "Maker’s fold", "The maker’s walls"),
    ("/", "Old shepherd’s fold", "The old shepherd’s walls"),
  )

  tab = open_tab(address)
  tab.click(opener)
  tab.click("Show me how")
  expect tab.name_of(css("dialog .portrait")) == name
}

test "on a player's hill, nothing that's shown or read out mentions the old shepherd" {
  tab = open_tab(nook_link(small_fold))
  build_small_fold(tab)
  controls = [
    "Send the dog", "Skip ahead", "Maker’s fold", "Show me how", "Close", "Copy link", "Close",
    "How to play", "Close", "Hills", "Make a hill",
  ]

  for control in controls {
    tab.click(control)
    expect not tab.screen().contains("shepherd")
    expect tab.count(css("[aria-label*=shepherd], [aria-description*=shepherd]")) == 0
  }
}

test "the key gives each grass's worth, and the help has the rules and the keys" {
  tab = open_tab("/")
  expect tab.texts(css(".legend li"))[..3] == ["Thin 1", "Fair 2", "Lush 3"]
  tab.click("How to play")
  expect tab.count(css("dialog figure .stonework")) == 4 and tab.has_text(css("dialog dl"), "Turn")
  expect tab.texts(css("dialog h3")) == ["Making a hill", "Keeping and sharing", "Keys"]
  expect tab.has_text(css("dialog"), "with a wider maker’s fold, yours takes that fold")
  tab.press("escape")
  expect tab.count(css("dialog")) == 0
}
