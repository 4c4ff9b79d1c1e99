// What the page does when a save fails.
import json
import random
import test_tabs { BrowserTab, css, open_tab, wait }
import ./hills/diary { Diary, score_of }
import ./hills/salvage { read_whole }
import ./hills/samples { made_nook }
import ./playing {
  build_small_fold, choose_hill, choose_own_hill, lay, nook_link, open_on, own_hills,
  remove_own_hill, run_dog, save_in, standing, start_copy,
}
import ./rules/helpers { small_fold, wide_fold }

with test_tabs

const notice = "Your changes couldn't be saved on this device."

fn dismiss_notice(tab: BrowserTab) {
  expect tab.is_visible(notice)
  tab.click(css("[role=alert]:not(.success) button", text: "Dismiss"))
  expect not tab.is_visible(notice)
}

// Opens the small link, and lays a wall that there's no room to save.
fn fail_a_save(tab: BrowserTab) {
  tab.visit(nook_link(small_fold))
  tab.set_storage_full(true)
  lay(tab, "Rod", "F4")
  dismiss_notice(tab)
}

fn score_seven(tab: BrowserTab) {
  build_small_fold(tab)
  run_dog(tab)
}

fn finish_copy(tab: BrowserTab, title: Str) {
  start_copy(tab)
  if tab.count(css(".confirm")) > 0 { tab.click("Replace") }
  tab.type("Title", title)
  score_seven(tab)
  tab.click("Finish")
}

test "a tab saves again once there's room, though another has saved since it failed" {
  set_time_limit(120s)
  tab = open_tab("/")
  fail_a_save(tab)
  tab.set_storage_full(false)
  other = open_tab("/")
  choose_hill(other, "raven_scar")
  other.close()
  score_seven(tab)
  finish_copy(tab, "Mine")
  expect not tab.is_visible(notice)
  tab.reload()
  expect own_hills(tab) == ["Little Nook, Best: 7***", "Mine, 3 sections"]
  choose_own_hill(tab, 1)
  expect standing(tab, "corner") == "D2 D3 B4 C4 D4"
}

test "a tab that saves again doesn't bring back the hill that was removed to make room" {
  set_time_limit(120s)
  tab = open_tab(nook_link(small_fold, "Far Nook"))
  fail_a_save(tab)
  tab.set_storage_full(false)
  remove_own_hill(open_tab("/"), 1)
  score_seven(tab)
  tab.reload()
  expect own_hills(tab) == ["Little Nook, Best: 7***"]
}

test "while saves go on failing, a new best and a finished hill each bring the notice back" {
  set_time_limit(120s)
  tab = open_tab("/")
  fail_a_save(tab)
  build_small_fold(tab)
  expect not tab.is_visible(notice)
  run_dog(tab)
  dismiss_notice(tab)
  run_dog(tab)
  expect not tab.is_visible(notice)
  finish_copy(tab, "Mine")
  expect tab.is_visible(notice)
}

test "a best that's earned again once there's room is saved, and the notice goes" {
  tab = open_tab(nook_link(small_fold))
  tab.set_storage_full(true)
  score_seven(tab)
  expect tab.is_visible(notice)
  tab.set_storage_full(false)
  run_dog(tab)
  expect not tab.is_visible(notice)
  tab.reload()
  expect own_hills(tab) == ["Little Nook, Best: 7***"]
}

test "a best that fails to save behind a sheet has its notice in that sheet" {
  tab = open_tab("/")
  tab.set_frame_rate(4)
  fail_a_save(tab)
  build_small_fold(tab)
  tab.click("Send the dog")
  tab.click("Hills")
  wait(6s)
  expect tab.texts(css(".notice p")) == [notice] and tab.count(css("dialog .notice")) == 1
  tab.click("Close")
  dismiss_notice(tab)
}

test "a wall that couldn't be saved gives way to another tab's" {
  tab = open_tab("/")
  fail_a_save(tab)
  tab.set_storage_full(false)
  lay(open_tab("/"), "Rod", "F6")
  score_seven(tab)
  tab.reload()
  expect standing(tab, "rod") == "E6 F6 G6" and standing(tab, "corner") == "D2 D3 B4 C4 D4"
}

type Work = wall | best | finished_hill | new_link | wider_link | removal
data Turn { work: Work, is_second_tab: Bool, has_room: Bool }

fn draw_turns(seed: Int) -> List<Turn> {
  var dice = random.new(u64(seed))
  List.filled_by(6, _ => Turn {
    work: Work.all[dice.below(Work.all.size)],
    is_second_tab: dice.below(2) == 0,
    has_room: dice.below(2) == 0,
  })
}

// Each turn has a hill of its own to work on, which has this title.
fn do_work(tab: BrowserTab, work: Work, title: Str) {
  if work is not :new_link | :wider_link { tab.visit(nook_link(small_fold, title)) }
  match work {
    :wall => lay(tab, "Rod", "F4")
    :best => score_seven(tab)
    :finished_hill => finish_copy(tab, "New {title}")
    :new_link => tab.visit(nook_link(small_fold, "New {title}"))
    :wider_link => tab.visit(nook_link(wide_fold, title))
    :removal => {
      tab.click("Hills")
      tab.click("Remove {title}")
      tab.click(css(".confirm button", text: "Remove"))
      tab.click("Close")
    }
  }
}

fn holds_work(diary: Diary, work: Work, title: Str) -> Bool {
  hill = diary.made_hills().first_where(it => it.title() == title) else return work is :removal
  match work {
    :wall => diary.entry(hill).walls.size == 1
    :best => score_of(hill, diary.entry(hill).best_walls) == 7
    :finished_hill | :new_link => diary.made_hills().any(it => it.title() == "New {title}")
    :wider_link => diary.yardstick(hill).old_score == 14
    :removal => false
  }
}

test "work that has room is saved for good, and a player is told of a best or hill that hasn't" {
  set_time_limit(120s)
  turns = draw_turns(each(0..16))
  var diary = Diary()
  for number in 0..turns.size { expect diary.add(made_nook(small_fold, "{number}")) }
  tabs = [open_on(json.encode(diary)), open_tab("/")]
  for number, turn in turns {
    for either in tabs { either.set_storage_full(not turn.has_room) }
    tab = tabs[if turn.is_second_tab { 1 } else { 0 }]
    do_work(tab, turn.work, "{number}")
    if turn.has_room {
      expect not tab.is_visible(notice)
    } else if turn.work is not :wall | :removal or tab.is_visible(notice) {
      dismiss_notice(tab)
    }

    saved = read_whole(save_in(tab) else "") else panic("the save is damaged")
    for earlier, done in turns[..=number] {
      if done.has_room { expect holds_work(saved, done.work, "{earlier}") }
    }
  }
}
