import codec
import json
import test_tabs { BrowserTab, css, open_tab, wait }
import ./hills/diary { Diary }
import ./hills/samples {
  made_nook, whole_save, with_thirty_hills, with_two_nooks, with_widened_nook,
}
import ./playing {
  address_of, best_shown, build_small_fold, build_wide_fold, card_of, choose_hill, choose_own_hill,
  hill_shown, nook_link, notices, open_on, own_hills, remove_own_hill, report, run_dog, save_in,
  squares_drawn, standing, targets,
}
import ./rules/helpers { at, small_fold, wide_fold }
import ./rules/wall { Wall }

with test_tabs

// What Little Nook's link holds, written out so that links which have been sent go on working.
const written_nook =
  `{"title":"Little Nook","ground":["BQUFBQUAAA==","BQMCAgAAAA==","BQACAAAAAA==",`
    + `"BQAAAAAAAA==","BQAAAAAAAA==","AAAAAAAAAA=="],"ewes":[{"x":2,"y":2}],`
    + `"sections":["stub","rod","corner"],`
    + `"walls":[["rod",5,1,0,false],["corner",4,4,0,true],["stub",1,4,1,false]]}`

const wide_link = address_of(codec.base64_url(written_nook))

// That link with one part written otherwise, perhaps as the page never would.
fn altered_link(part: Str, other: Str) -> Text {
  address_of(codec.base64_url(written_nook.replace(part, other)))
}

// The same with other folds as the maker's, which score 7 and 11.
const wide_walls = `["rod",5,1,0,false],["corner",4,4,0,true],["stub",1,4,1,false]`
const small_link = altered_link(wide_walls, `["corner",3,3,0,true]`)
const middle_link = altered_link(wide_walls, `["corner",4,3,0,true],["stub",1,3,1,false]`)

// The link to the hill that's open, without the site's name.
fn copied_link(tab: BrowserTab) -> Text {
  tab.click("Copy link")
  link = tab.value("Link")
  expect tab.copied() == link and link.starts_with("http") and tab.is_visible("The link is copied.")
  tab.click("Close")
  "/#{link.cut('#').1 else ""}"
}

// This starts with "Maker's fold" open, and closes it.
pub fn expect_wide_fold_on_asking(tab: BrowserTab) {
  expect tab.is_visible("14 points") and tab.count(css("dialog .stonework")) == 0
  tab.click("Show me how")
  expect [2, 3, 4].map(nth => squares_drawn(tab, "dialog .stonework:nth-of-type({nth}) .joints"))
    == ["E2 F2 G2", "E3 E4 C5 D5 E5", "B5 B6"]
  tab.click("Close")
}

test "a link carries the hill and its maker's fold, and none of the player's own play" {
  tab = open_on(json.encode(with_two_nooks()))
  choose_own_hill(tab, 1)
  expect copied_link(tab) == wide_link
  choose_own_hill(tab, 2)
  tab.click("Hills")
  tab.click(css(".own-hill:nth-of-type(1) [aria-label^=Copy]"))
  expect tab.value("Link").ends_with(wide_link)
}

test "a friend gets the hill once, and it doesn't come back when it has been removed" {
  set_time_limit(120s)
  tab = open_on(whole_save)
  tab.visit(wide_link)
  expect hill_shown(tab) == "Little Nook" and tab.count(css("#hill .wall")) == 0
  expect best_shown(tab) == ("", 0) and notices(tab).is_empty()
  expect targets(tab) == "Any fold, 10, 13"
  tab.click("Maker’s fold")
  expect_wide_fold_on_asking(tab)
  expect card_of(tab, "home_paddock") == ("Best: 52", 2)

  build_small_fold(tab)
  run_dog(tab)
  again = open_tab(wide_link)
  expect own_hills(again) == ["Little Nook, Best: 7*"]
    and standing(again, "corner") == "D2 D3 B4 C4 D4"
  remove_own_hill(again, 1)
  again.reload()
  expect hill_shown(again) == "Home Paddock" and own_hills(again).is_empty()
}

test "any title comes through its link" {
  title = `Tŷ <b> & "Co" #1 100%`
  var diary = Diary()
  expect diary.add(made_nook(wide_fold, title))
  friend = open_tab(copied_link(open_on(json.encode(diary))), browser: "friend")
  expect hill_shown(friend) == title and own_hills(friend) == ["{title}, 3 sections"]
}

test "a link that's cut off, leaks or uses a section that it doesn't give changes nothing" {
  (link, fault) = each<(Text, BadLink)>(
    (wide_link.first_bytes(wide_link.size / 2), :unreadable),
    (altered_link(`,["stub",1,4,1,false]`, ""), :not_finished),
    (altered_link(`"stub","rod"`, `"stub"`), :not_finished),
    (altered_link(`"rod",5`, `"rod",9007199254740991`), :not_finished),
  )

  tab = open_on(whole_save)
  tab.visit(link)
  expect notices(tab) == [sentence_for(fault)] and hill_shown(tab) == "Raven Scar"
  expect save_in(tab) == whole_save
  if each(true, false) { tab.reload() } else { tab.click("Dismiss") }
  expect notices(tab).is_empty()
}

test "with thirty hills, a link to a new one is refused, and a link to one of them opens it" {
  saved = json.encode(with_thirty_hills())
  tab = open_on(saved)
  tab.visit(wide_link)
  expect notices(tab) == [
    "That link’s hill wasn’t added. You already have 30 hills of your own. Remove one to make room.",
  ]
  expect hill_shown(tab) == "Nook 30" and save_in(tab) == saved
  tab.visit(nook_link(wide_fold, "Nook 7"))
  expect hill_shown(tab) == "Nook 7" and notices(tab).is_empty() and own_hills(tab).size == 30
}

test "a link that opens on a damaged save doesn't hide the notice" {
  open_on(whole_save.replace(`"stub"`, `"stab"`)).close()
  tab = open_tab(wide_link)
  expect hill_shown(tab) == "Little Nook" and tab.count(css(".damage-notice")) == 1
  expect card_of(tab, "home_paddock") == ("Best: 52", 2) and tab.address() == "/"
}

test "a hill that has taken a wider fold goes by it everywhere, and keeps the stars that it had" {
  set_time_limit(120s)
  tab = open_on(json.encode(with_widened_nook()))
  expect targets(tab) == "Any fold, 10, 13" and best_shown(tab) == ("Your best: 7", 3)
  expect own_hills(tab) == ["Little Nook, Best: 7***"] and notices(tab).is_empty()
  run_dog(tab)
  expect report(tab)[2] == "The maker found 14." and tab.count(css(".outcome .earned")) == 3
  tab.click("Maker’s fold")
  expect_wide_fold_on_asking(tab)
  expect copied_link(tab) == wide_link
  tab.click("Hills")
  tab.click(css(".own-hill [aria-label^=Copy]"))
  expect tab.value("Link").ends_with(wide_link)
}

pub const up_from_7 = "The maker’s fold on Little Nook is now 14, up from 7."
const up_from_11 = "The maker’s fold on Little Nook is now 14, up from 11."

fn open_links(links: [Str]) -> BrowserTab {
  tab = open_tab("/")
  for link in links { tab.visit(link) }
  tab
}

test "a link with a wider fold improves the hill, and is what its link then carries" {
  set_time_limit(120s)
  tab = open_links([small_link, wide_link])
  for has_reloaded in [false, true] {
    if has_reloaded { tab.reload() }
    expect notices(tab) == if has_reloaded { [] } else { [up_from_7] }
    expect own_hills(tab) == ["Little Nook, 3 sections"] and hill_shown(tab) == "Little Nook"
    expect tab.count(css("#hill .wall")) == 0 and best_shown(tab) == ("", 0)
    expect targets(tab) == "Any fold, 10, 13"
    tab.click("Maker’s fold")
    expect_wide_fold_on_asking(tab)
  }

  expect targets(open_tab(copied_link(tab), browser: "friend")) == "Any fold, 10, 13"
}

test "an improved hill opens, and keeps its place, its walls and its best" {
  set_time_limit(120s)
  tab = open_links([middle_link])
  build_small_fold(tab)
  run_dog(tab)
  tab.visit(nook_link(small_fold, "Far Nook"))
  choose_hill(tab, "raven_scar")
  tab.visit(wide_link)
  expect hill_shown(tab) == "Little Nook" and standing(tab, "corner") == "D2 D3 B4 C4 D4"
  expect best_shown(tab) == ("Your best: 7", 1) and notices(tab) == [up_from_11]
  expect own_hills(tab) == ["Little Nook, Best: 7*", "Far Nook, 3 sections"]
}

test "a best that beats the new fold too is kept, and the remark names the new one" {
  set_time_limit(120s)
  tab = open_links([small_link])
  build_wide_fold(tab)
  run_dog(tab)
  tab.visit(middle_link)
  expect own_hills(tab) == ["Little Nook, Best: 14***"] and targets(tab) == "Any fold, 8, 10"
  expect ["rod", "corner", "stub"].map(section => standing(tab, section))
    == ["E2 F2 G2", "E3 E4 C5 D5 E5", "B5 B6"]
  run_dog(tab)
  expect report(tab)[2] == "You’ve beaten the maker’s 11!"
}

test "a fold that scores no more, another title or other ground makes a second hill" {
  set_time_limit(120s)
  idle_stub = Wall { section: :stub, at: at("F5") }
  (first, second, first_targets) = each(
    (wide_link, small_link, "Any fold, 10, 13"),
    (small_link, nook_link(small_fold + [idle_stub]), "Any fold, 5, 7"),
    (small_link, nook_link(wide_fold, "Little nook"), "Any fold, 5, 7"),
    // This has lush grass on G6.
    (small_link, altered_link(`"AAAAAAAAAA=="`, `"AAAAAAAAAg=="`), "Any fold, 5, 7"),
  )

  tab = open_links([first, second])
  expect own_hills(tab).size == 2 and notices(tab).is_empty()
  choose_own_hill(tab, 1)
  expect targets(tab) == first_targets and copied_link(tab) == first
}

test "only the oldest hill is improved, and the same link again changes nothing" {
  set_time_limit(120s)
  tab = open_links([middle_link, small_link, wide_link])
  expect own_hills(tab).size == 2 and targets(tab) == "Any fold, 10, 13"
  expect notices(tab) == [up_from_11]
  saved = save_in(tab)
  tab.click("Dismiss")
  choose_own_hill(tab, 2)
  expect targets(tab) == "Any fold, 5, 7"
  tab.visit(wide_link)
  expect targets(tab) == "Any fold, 10, 13" and notices(tab).is_empty()
  expect save_in(tab) == saved
}

test "with thirty hills, a wider fold needs no room, but one that leaks is refused" {
  set_time_limit(120s)
  var diary = with_thirty_hills()
  diary.remove(diary.made_hills()[0])
  expect diary.add(made_nook(small_fold))
  tab = open_on(json.encode(diary))
  tab.visit(altered_link(`,["stub",1,4,1,false]`, ""))
  expect notices(tab) == [sentence_for(:not_finished)] and targets(tab) == "Any fold, 5, 7"
  choose_hill(tab, "raven_scar")
  tab.visit(wide_link)
  expect hill_shown(tab) == "Little Nook" and targets(tab) == "Any fold, 10, 13"
  expect notices(tab) == [up_from_7] and own_hills(tab).size == 30
}

test "no star that has been shown is taken back, however many wider folds come" {
  set_time_limit(120s)
  tab = open_links([small_link])
  build_small_fold(tab)
  run_dog(tab)
  other = open_links([middle_link, wide_link])
  expect report(tab)[2] == "The maker found 14." and tab.count(css(".outcome .earned")) == 3
  other.reload()
  for either in [tab, other] {
    expect targets(either) == "Any fold, 10, 13" and best_shown(either) == ("Your best: 7", 3)
  }

  expect own_hills(other) == ["Little Nook, Best: 7***"] and notices(other).is_empty()
}

test "each notice outlasts later links, and is dismissed by itself" {
  set_time_limit(120s)
  tab = open_links([small_link, middle_link, wide_link, wide_link, small_link])
  expect notices(tab) == ["The maker’s fold on Little Nook is now 11, up from 7.", up_from_11]
  expect own_hills(tab).size == 2 and targets(tab) == "Any fold, 5, 7"
  tab.click(css(".masthead + .notice button"))
  expect notices(tab) == [up_from_11]
}
