// Two tabs that share a save. Those that find it damaged are in damage.tests, and those that save
// at the same moment are in test/two_tabs.py.
import json
import random
import test_tabs { BrowserTab, css, open_tab, wait }
import ./hills/diary { Diary, score_of }
import ./hills/salvage { read_whole }
import ./hills/samples { made_nook, with_two_nooks }
import ./playing {
  best_shown, build_first_fold, build_small_fold, choose_hill, choose_own_hill, finish_copy,
  hill_shown, lay, nook_link, notices, open_make_a_hill, open_nook_draft, open_on, own_hills,
  pass_save, remove_own_hill, report, run_dog, save_in, score_seven, standing, start_copy,
  store_save, targets,
}
import ./rules/helpers { middle_fold, small_fold, wide_fold }
import ./saving { dismiss_save_notice, fail_a_save, save_notice }
import ./sharing { expect_wide_fold_on_asking, up_from_7 }

with test_tabs

// Tabs that hear of each other's saves.

test "two tabs on one hill build the same fold, and one's dog is called off by the other's change" {
  (first, second) = (open_tab("/"), open_tab("/"))
  build_first_fold(first)
  first.click("Send the dog")
  lay(second, "Rod", "K4")
  wait(6s)
  expect standing(first, "rod") == "K3 K4 K5" and standing(second, "crook") == "B7 B8 C8 D8"
  expect first.is_disabled("Undo")
    and first.count(css(".score")) == 0
    and best_shown(first) == ("", 0)
}

test "two tabs on different hills leave each other's dog, undo and best score alone" {
  (first, second) = (open_tab("/"), open_tab("/"))
  choose_hill(second, "raven_scar")
  first.set_frame_rate(4)
  build_first_fold(first)
  first.click("Send the dog")
  lay(second, "Rod", "P6")
  wait(6s)
  expect report(first)[0] == "52 points of grazing" and not first.is_disabled("Undo")
  expect best_shown(second) == ("", 0) and not second.is_disabled("Undo")
  first.reload()
  expect standing(first, "rod") == "O6 P6 Q6"
  first.click("Hills")
  expect first.texts(css("[data-place=home_paddock] small")) == ["Best: 52"]
}

test "two tabs share the draft, and only the title leaves the other's report alone" {
  first = open_nook_draft([])
  second = open_tab("/")
  build_small_fold(first)
  run_dog(second)
  first.type("Title", "Snug")
  expect second.value("Title") == "Snug" and report(second)[0] == "7 points of grazing"
  lay(first, "Stub", "F5")
  expect standing(second, "stub") == "F5 G5" and second.count(css(".score")) == 0
}

test "a tab whose dog is out leaves a hill that another tab removes" {
  tab = open_on(json.encode(with_two_nooks()))
  other = open_tab("/")
  tab.click("Send the dog")
  remove_own_hill(other, 2)
  wait(6s)
  expect hill_shown(tab) == "Home Paddock" and own_hills(tab) == ["Little Nook, Best: 7*"]
}

test "a draft keeps its report and its Undo when another tab removes the hill last played" {
  set_time_limit(120s)
  (tab, other) = (open_tab(nook_link(small_fold)), open_tab("/"))
  start_copy(tab)
  score_seven(tab)
  remove_own_hill(other, 1)
  expect hill_shown(tab) == "Your draft" and report(tab)[0] == "7 points of grazing"
  expect not tab.is_disabled("Undo")
  open_make_a_hill(tab)
  expect tab.texts(css(".start p")) == ["The ground, ewes and sections of Home Paddock."]
}

test "another tab stays on the hill, with the new scores, and hides the new fold" {
  set_time_limit(120s)
  tab = open_tab(nook_link(small_fold))
  lay(tab, "Rod", "F2")
  tab.click("Maker’s fold")
  tab.click("Show me how")
  other = open_tab(nook_link(wide_fold))
  expect_wide_fold_on_asking(tab)
  for either in [tab, other] {
    expect hill_shown(either) == "Little Nook" and standing(either, "rod") == "E2 F2 G2"
    expect targets(either) == "Any fold, 10, 13"
  }

  expect notices(tab).is_empty() and notices(other) == [up_from_7] and not tab.is_disabled("Undo")
}

// Tabs that may have missed one.

test "a tab that hasn't heard of another's walls doesn't save over them" {
  (tab, other) = (open_tab("/"), open_tab("/", browser: "other"))
  build_first_fold(other)
  pass_save(other, tab, is_heard: false)
  lay(tab, "Elbow", "J3")
  tab.reload()
  expect standing(tab, "rod") == "G3 G4 G5" and standing(tab, "elbow") == "J2 J3 K3"
}

test "a wall that's laid just after another tab has saved another hill stays up" {
  (tab, other) = (open_tab("/"), open_tab("/", browser: "other"))
  choose_hill(other, "raven_scar")
  pass_save(other, tab, is_heard: false)
  lay(tab, "Elbow", "J3")
  expect standing(tab, "elbow") == "J2 J3 K3" and not tab.is_disabled("Undo")
}

// The walls on the screen, whether they can be undone, and all that's saved.
fn state_of(tab: BrowserTab) -> (List<Text>, Bool, Text?) {
  walls = ["rod", "elbow", "crook", "corner"].map(section => standing(tab, section))
  (walls, tab.is_disabled("Undo"), save_in(tab))
}

test "whatever changes the walls, a tab that missed a save ends up as one that heard of it" {
  set_time_limit(120s)
  (deaf, hearing) = (open_tab("/"), open_tab("/", browser: "hearing"))
  other = open_tab("/", browser: "other")
  for tab in [deaf, hearing, other] { lay(tab, "Elbow", "J3") }
  if each(false, true) { choose_hill(other, "raven_scar") }

  lay(other, "Rod", "F8")
  keys = each("r", "f", "backspace", "ctrl+z", "enter")
  for tab in [deaf, hearing] {
    if keys == "enter" { tab.press("down") }
    pass_save(other, tab, is_heard: tab == hearing)
    tab.press(keys)
  }

  expect state_of(deaf) == state_of(hearing)
}

test "a tab leaves a draft that another has finished, and can't finish it again" {
  tab = open_nook_draft(wide_fold)
  other = open_tab("/", browser: "other")
  pass_save(tab, other)
  other.reload()
  for each_tab in [tab, other] { run_dog(each_tab) }
  other.click("Finish")
  is_heard = each(true, false)
  if is_heard { tab.click("Choose sections") }
  pass_save(other, tab, is_heard: is_heard)
  if not is_heard { tab.click("Finish") }
  expect hill_shown(tab) == "Home Paddock" and tab.count(css("dialog")) == 0
  expect own_hills(tab) == ["Little Nook, 3 sections"]
}

test "a tab that hasn't heard of a removal neither undoes it nor changes Home Paddock" {
  var diary = with_two_nooks()
  tab = open_on(json.encode(diary))
  diary.remove(copy diary.place)
  store_save(tab, json.encode(diary), is_heard: false)
  if each(true, false) { tab.click("Clear") } else { run_dog(tab) }
  expect hill_shown(tab) == "Home Paddock" and standing(tab, "rod") == "G3 G4 G5"
  expect save_in(tab) == json.encode(diary)
}

test "a tab whose dog is out, and that hasn't heard of a wider fold, earns by it and keeps it" {
  set_time_limit(120s)
  (tab, other) =
    (open_tab(nook_link(small_fold)), open_tab(nook_link(small_fold), browser: "other"))
  for either in [tab, other] { build_small_fold(either) }
  other.visit(nook_link(wide_fold))
  tab.set_frame_rate(4)
  tab.click("Send the dog")
  pass_save(other, tab, is_heard: false)
  wait(6s)
  expect report(tab)[2] == "Find 3 more for the next star."
    and tab.count(css(".outcome .earned")) == 1
  tab.reload()
  expect targets(tab) == "Any fold, 10, 13" and best_shown(tab) == ("Your best: 7", 1)
}

// Tabs whose own saves fail.

test "a tab saves again once there's room, though another has saved since it failed" {
  set_time_limit(120s)
  tab = open_tab("/")
  fail_a_save(tab)
  tab.set_storage_full(false)
  other = open_tab("/")
  choose_hill(other, "raven_scar")
  other.close()
  score_seven(tab)
  finish_copy(tab, "Mine")
  expect not tab.is_visible(save_notice)
  tab.reload()
  expect own_hills(tab) == ["Little Nook, Best: 7***", "Mine, 3 sections"]
  choose_own_hill(tab, 1)
  expect standing(tab, "corner") == "D2 D3 B4 C4 D4"
}

test "a tab that saves again doesn't bring back the hill that was removed to make room" {
  set_time_limit(120s)
  tab = open_tab(nook_link(small_fold, "Far Nook"))
  fail_a_save(tab)
  tab.set_storage_full(false)
  remove_own_hill(open_tab("/"), 1)
  score_seven(tab)
  tab.reload()
  expect own_hills(tab) == ["Little Nook, Best: 7***"]
}

test "a wall that couldn't be saved gives way to another tab's" {
  tab = open_tab("/")
  fail_a_save(tab)
  tab.set_storage_full(false)
  lay(open_tab("/"), "Rod", "F6")
  score_seven(tab)
  tab.reload()
  expect standing(tab, "rod") == "E6 F6 G6" and standing(tab, "corner") == "D2 D3 B4 C4 D4"
}

test "a removal that couldn't be saved gives way to another tab's play on that hill" {
  set_time_limit(120s)
  (first, second) = (open_tab(nook_link(small_fold)), open_tab("/"))
  first.set_storage_full(true)
  remove_own_hill(first, 1)
  expect hill_shown(first) == "Home Paddock" and notices(first) == [save_notice]
  first.set_storage_full(false)
  score_seven(second)
  lay(first, "Rod", "E7")
  first.reload()
  expect hill_shown(first) == "Home Paddock" and standing(first, "rod") == "D7 E7 F7"
  expect own_hills(first) == ["Little Nook, Best: 7***"]
}

test "a wider fold that couldn't be saved joins the stars that another tab has won meanwhile" {
  set_time_limit(120s)
  first = open_tab(nook_link(small_fold))
  first.set_storage_full(true)
  first.visit(nook_link(wide_fold))
  first.set_storage_full(false)
  second = open_tab(nook_link(middle_fold))
  lay(second, "Corner", "E4", pose: "f")
  lay(second, "Stub", "B4", pose: "r")
  run_dog(second)
  expect targets(second) == "Any fold, 8, 10" and best_shown(second) == ("Your best: 11", 3)
  lay(first, "Rod", "F6")
  first.reload()
  for tab in [first, second] {
    expect own_hills(tab) == ["Little Nook, Best: 11***"] and tab.count(css("#hill .wall")) == 3
    expect targets(tab) == "Any fold, 10, 13" and best_shown(tab) == ("Your best: 11", 3)
  }
}

type Work = wall | best | finished_hill | new_link | wider_link | removal
data Turn { work: Work, is_second_tab: Bool, has_room: Bool }

fn draw_turns(seed: Int) -> List<Turn> {
  var dice = random.new(u64(seed))
  List.filled_by(6, _ => Turn {
    work: Work.all[dice.below(Work.all.size)],
    is_second_tab: dice.below(2) == 0,
    has_room: dice.below(2) == 0,
  })
}

// Each turn has a hill of its own to work on, which has this title.
fn do_work(tab: BrowserTab, work: Work, title: Str) {
  if work is not :new_link | :wider_link { tab.visit(nook_link(small_fold, title)) }
  match work {
    :wall => lay(tab, "Rod", "F4")
    :best => score_seven(tab)
    :finished_hill => finish_copy(tab, "New {title}")
    :new_link => tab.visit(nook_link(small_fold, "New {title}"))
    :wider_link => tab.visit(nook_link(wide_fold, title))
    :removal => {
      tab.click("Hills")
      tab.click("Remove {title}")
      tab.click(css(".confirm button", text: "Remove"))
      tab.click("Close")
    }
  }
}

fn holds_work(diary: Diary, work: Work, title: Str) -> Bool {
  hill = diary.made_hills().first_where(it => it.title() == title) else return work is :removal
  match work {
    :wall => diary.entry(hill).walls.size == 1
    :best => score_of(hill, diary.entry(hill).best_walls) == 7
    :finished_hill | :new_link => diary.made_hills().any(it => it.title() == "New {title}")
    :wider_link => diary.yardstick(hill).score_to_beat == 14
    :removal => false
  }
}

test "work that has room is saved for good, and a player is told of a best or hill that hasn't" {
  set_time_limit(120s)
  turns = draw_turns(each(0..16))
  var diary = Diary()
  for number in 0..turns.size { expect diary.add(made_nook(small_fold, "{number}")) }
  tabs = [open_on(json.encode(diary)), open_tab("/")]
  for number, turn in turns {
    for either in tabs { either.set_storage_full(not turn.has_room) }
    tab = tabs[if turn.is_second_tab { 1 } else { 0 }]
    do_work(tab, turn.work, "{number}")
    if turn.has_room {
      expect not tab.is_visible(save_notice)
    } else if turn.work is not :wall | :removal or tab.is_visible(save_notice) {
      dismiss_save_notice(tab)
    }

    saved = read_whole(save_in(tab) else "") else panic("the save is damaged")
    for earlier, done in turns[..=number] {
      if done.has_room { expect holds_work(saved, done.work, "{earlier}") }
    }
  }
}
