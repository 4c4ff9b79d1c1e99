// The rest of a double click does nothing to what its first click uncovered.
import test_tabs { BrowserTab, css, open_blank_tab, open_tab, wait }
import ./playing {
  click_on, ground_on, nook_link, open_make_a_hill, point_to, save_in, score_seven, squares_drawn,
  start_copy,
}
import ./rules/helpers { middle_fold, small_fold, wide_fold }

with test_tabs

fn lush(tab: BrowserTab) -> Text { squares_drawn(tab, "#hill .lush") }

test "a double click that starts a draft or closes its sections paints nothing" {
  set_time_limit(120s)
  tab = open_tab(nook_link(small_fold))
  tab.resize(1280, 900)
  open_make_a_hill(tab)
  tab.double_click("Start with a copy")
  expect ground_on(tab, "G5") == "thin" and tab.is_disabled("Undo")
  click_on(tab, "G5")
  expect lush(tab) == "C2 D2 C3 G5"
  tab.click("Choose sections")
  tab.double_click("Done")
  expect lush(tab) == "C2 D2 C3 G5"
  open_make_a_hill(tab)
  tab.click("Start with thin grass")
  tab.double_click("Replace")
  expect tab.count(css("#hill [data-ground=thin]")) == 12 * 9 and tab.is_disabled("Undo")
}

test "a click of its own counts, however near to the one that closed a sheet" {
  set_time_limit(120s)
  tab = open_tab(nook_link(small_fold))
  tab.resize(1280, 900)
  open_make_a_hill(tab)
  box = tab.bounding_box("Start with a copy")
  (x, y) = (box.x + box.width / 2.0, box.y + box.height / 2.0)
  if each(true, false) {
    tab.tap("Start with a copy")
    wait(600ms)
    tap_at(tab, css(".page"), x, y)
  } else {
    tab.click("Start with a copy")
    tab.point_at(css(".page"), x, y)
    tab.pointer_down()
    tab.pointer_up()
  }

  expect lush(tab) == "C2 D2 C3 G5"
}

test "a click of its own counts on the cart too" {
  tab = open_tab("/")
  tab.resize(1280, 900)
  rod = tab.bounding_box("Rod")
  for y in [rod.y - 15.0, rod.y + 15.0] {
    tab.point_at(css(".page"), rod.x + 15.0, y)
    tab.pointer_down()
    tab.pointer_up()
  }

  expect tab.attribute("Rod", "aria-pressed") == "true"
}

test "both clicks count if the first is on the hill" {
  tab = open_tab(nook_link(small_fold))
  start_copy(tab)
  tab.click("Ewe")
  point_to(tab, "E4")
  tab.double_click(css("#hill"))
  expect tab.count(css("#hill [data-ewe]")) == 1
  tab.click("Undo")
  expect tab.count(css("#hill [data-ewe]")) == 2
}

test "a slider that a tap has just uncovered doesn't move until a double tap would be over" {
  tab = open_blank_tab()
  tab.add_touch_screen()
  tab.visit("/")
  tab.click("Hills")
  tab.tap("Make a hill")
  slider = tab.bounding_box(css("[aria-label=Width]"))
  for (pause, width) in [(0s, "12"), (1s, "18")] {
    wait(pause)
    tap_at(tab, css("dialog"), slider.x + slider.width - 4.0, slider.y + slider.height / 2.0)
    expect tab.value(css("[aria-label=Width]")) == width
  }
}

// The controls whose click takes away what was under the pointer.
type Closer =
  | start_with_grass
  | start_with_copy
  | replace
  | cancel
  | done
  | close
  | outside
  | hill_card
  | remove
  | dismiss
  | next_hill
  | finish

// Plays up to that click, and returns its target.
fn lead_up_to(tab: BrowserTab, closer: Closer) -> Text {
  match closer {
    :start_with_grass | :start_with_copy => {
      open_make_a_hill(tab)
      if closer is :start_with_grass { "Start with thin grass" } else { "Start with a copy" }
    }
    :replace | :cancel => {
      start_copy(tab)
      open_make_a_hill(tab)
      tab.click("Start with thin grass")
      if closer is :replace { "Replace" } else { "Cancel" }
    }
    :done | :close | :outside => {
      start_copy(tab)
      tab.click("Choose sections")
      if closer is :done { "Done" } else if closer is :close { "Close" } else { css("dialog") }
    }
    :hill_card => {
      tab.click("Hills")
      css("[data-place=mire_foot]")
    }
    :remove => {
      tab.click("Hills")
      tab.click("Remove Little Nook")
      css(".confirm button", text: "Remove")
    }
    :dismiss => {
      for fold in [middle_fold, wide_fold] { tab.visit(nook_link(fold)) }
      css(".masthead + .notice button")
    }
    :next_hill => {
      tab.visit(nook_link(small_fold, "Far Nook"))
      tab.visit(nook_link(small_fold))
      score_seven(tab)
      "On to Far Nook"
    }
    :finish => {
      start_copy(tab)
      tab.type("Title", "Mine")
      score_seven(tab)
      "Finish"
    }
  }
}

// `x` and `y` are in the window.
fn tap_at(tab: BrowserTab, target: Str, x: F64, y: F64) {
  box = tab.bounding_box(target)
  tab.finger_down(target, x - box.x, y - box.y)
  tab.finger_up()
}

// All that shows and all that's saved, after one click or two.
fn outcome_of(
  closer: Closer,
  width: Int,
  height: Int,
  is_touch: Bool,
  clicks: Int,
) -> (Text, Text?) {
  tab = open_tab(nook_link(small_fold), browser: "{clicks}")
  tab.resize(width, height)
  target = lead_up_to(tab, closer)
  wait(1s)
  box = tab.bounding_box(target)
  (x, y) = if closer is :outside { (200.0, -20.0) } else { (box.width / 2.0, box.height / 2.0) }
  tab.point_at(target, x, y)
  if is_touch {
    point = tab.bounding_box(target)
    tap_at(tab, target, point.x + x, point.y + y)
    beneath = css(if tab.count(css("dialog")) > 0 { "dialog" } else { ".page" })
    if clicks == 2 { tap_at(tab, beneath, point.x + x, point.y + y) }
  } else if clicks == 2 {
    tab.double_click(target)
  } else {
    tab.pointer_down()
    tab.pointer_up()
  }

  (tab.screen(), save_in(tab))
}

test "wherever a click takes something away, a double click or tap does just what one would" {
  set_time_limit(120s)
  closer = each(Closer.all)
  (width, height, is_touch) = each((1280, 900, false), (390, 800, true))
  expect outcome_of(closer, width, height, is_touch, 2)
    == outcome_of(closer, width, height, is_touch, 1)
}
