// How the page fits its window.
import json
import test_tabs { BoundingBox, BrowserTab, css, open_blank_tab, open_tab }
import ./hills/diary { Diary }
import ./hills/place { Place }
import ./playing {
  build_small_fold, choose_hill, lay, nook_link, open_make_a_hill, open_on, open_with, run_dog,
  score_seven, start_copy, start_draft, store_save,
}
import ./rules/helpers { small_fold, wide_fold }

with test_tabs

const widest_title = "W".repeat(30)

fn is_across(box: BoundingBox, width: Int) -> Bool {
  box.x >= 0.0 and box.x + box.width <= F64(width)
}

test "on a phone, the hill, the cart and the dog's button are all on the first screen" {
  tab = open_with(:raven_scar, [])
  tab.resize(375, 720)
  expect not tab.overflows_horizontally(css("html"))
  button = tab.bounding_box("Send the dog")
  expect button.y + button.height <= 720.0
}

test "a draft of any shape has its brushes and its cart on the first screen" {
  set_time_limit(120s)
  tab = open_tab("/")
  (width, height) = each((375, 720), (1280, 680))
  tab.resize(width, height)
  start_draft(tab, each(6, 18), 13)
  expect not tab.overflows_horizontally(css("html"))
  for part in [".brushes", ".cart"] {
    box = tab.bounding_box(css(part))
    expect box.y + box.height <= F64(height)
  }
}

test "on a small laptop, the whole report is in view" {
  tab = open_with(:raven_scar, Place.raven_scar.original_fold().walls)
  tab.resize(1280, 680)
  run_dog(tab)
  report = tab.bounding_box(css(".outcome"))
  expect report.y + report.height <= 680.0
}

test "in a small window the hill can be played, and the key and the brushes fit" {
  set_time_limit(120s)
  tab = open_tab("/")
  shown = each("home_paddock", "black_moss", "wide draft", "tall draft")
  match shown {
    "wide draft" => start_draft(tab, 18, 13)
    "tall draft" => start_draft(tab, 6, 13)
    place => choose_hill(tab, place)
  }

  for (width, height) in [(320, 240), (360, 300), (412, 380), (500, 480), (568, 320), (667, 375)] {
    tab.resize(width, height)
    hill = tab.bounding_box(css("#hill"))
    expect (if shown == "tall draft" { hill.height } else { hill.width }) >= 280.0
    expect not tab.overflows_horizontally(css("html"))
    parts = css(".legend li, .brushes button")
    expect tab.bounding_boxes(parts).all(box => is_across(box, width))
    expect not tab.overflows_horizontally(parts)
  }
}

test "the notice of damage covers nothing, on a phone or a laptop" {
  tab = open_on("\{oops")
  (width, height) = each((375, 720), (1280, 680))
  tab.resize(width, height)
  box = tab.bounding_box(css(".damage-notice"))
  expect [".masthead", ".game"].all(part => not box.overlaps(tab.bounding_box(css(part))))
  expect box.y + box.height <= F64(height) and not tab.overflows_horizontally(css("html"))
}

test "a notice about the widest title is all on a phone's screen" {
  tab = open_tab(nook_link(small_fold, widest_title))
  tab.resize(360, 700)
  tab.visit(nook_link(wide_fold, widest_title))
  for box in tab.bounding_boxes(css(".notice, .notice p, .notice button")) {
    expect is_across(box, 360) and box.y >= 0.0 and box.y + box.height <= 700.0
  }
}

test "in the least window, the notice of a failed save is scrolled into view each time" {
  set_time_limit(120s)
  tab = open_tab(nook_link(small_fold))
  tab.resize(320, 240)
  build_small_fold(tab)
  tab.set_storage_full(true)
  for is_finishing in [false, true] {
    if is_finishing {
      start_copy(tab)
      tab.type("Title", "Mine")
      build_small_fold(tab)
    }

    run_dog(tab)
    if is_finishing { tab.click("Finish") }
    notice = tab.bounding_box(css("#save-notice"))
    expect notice.y >= 0.0 and notice.y + notice.height <= 240.0
    tab.click("Dismiss")
  }
}

type Screen =
  | notices_and_score
  | high_score
  | leaks
  | square_draft
  | tall_draft
  | hills
  | question
  | new_draft
  | sections
  | makers_fold
  | link
  | help

// Each screen is as crowded as it can be.
fn show(tab: BrowserTab, screen: Screen) {
  tab.visit(nook_link(small_fold, widest_title))
  match screen {
    :notices_and_score => {
      tab.visit(nook_link(small_fold, "M".repeat(30)))
      tab.visit(nook_link(wide_fold, widest_title))
      tab.set_storage_full(true)
      score_seven(tab)
    }
    :high_score => {
      var diary = Diary()
      diary.go_to(:black_moss)
      diary.keep_walls(:black_moss, Place.black_moss.original_fold().walls)
      store_save(tab, json.encode(diary))
      tab.reload()
      run_dog(tab)
    }
    :leaks => {
      choose_hill(tab, "black_moss")
      lay(tab, "Rod", "A1")
      run_dog(tab)
    }
    :square_draft => start_draft(tab, 13, 13)
    :tall_draft => start_draft(tab, 6, 13)
    :hills => tab.click("Hills")
    :question => {
      tab.click("Hills")
      tab.click("Remove {widest_title}")
    }
    :new_draft => open_make_a_hill(tab)
    :sections => {
      start_copy(tab)
      tab.click("Choose sections")
    }
    :makers_fold => tab.click("Maker’s fold")
    :link => tab.click("Copy link")
    :help => tab.click("How to play")
  }
}

// The selector of the part that's in front.
fn front_of(tab: BrowserTab) -> Text {
  if tab.count(css(".confirm")) > 0 { return ".confirm" }
  if tab.count(css("dialog")) > 0 { "dialog" } else { ".page" }
}

// The least window, and one on each side of every width at which the styles change.
const windows: List<(Int, Int)> = [
  (320, 240), (320, 400), (360, 700), (375, 300), (412, 380), (543, 320), (544, 320), (639, 360),
  (640, 240), (703, 375), (704, 900), (769, 400), (895, 900), (896, 240),
]

const words = "button, h1, h2, h3, p, li, dt, dd, figcaption"

test "on every screen and in any window, nothing overlaps or runs off the side" {
  set_time_limit(120s)
  tab = open_blank_tab()
  if each(false, true) { tab.add_touch_screen() }
  show(tab, each(Screen.all))
  front = front_of(tab)
  for (width, height) in windows {
    tab.resize(width, height)
    hill = tab.bounding_box(css("#hill"))
    boxes = tab.bounding_boxes(css("{front} :is({words}, input, textarea, #hill)"))
    var faults = List<Text>()
    if max(hill.width, hill.height) < 280.0 { faults.push("the hill is too small") }
    for selector in ["html", front[..], "{front} :is({words}, label, .record)"] {
      if tab.overflows_horizontally(css(selector)) { faults.push("{selector} overflows") }
    }

    for index, box in boxes {
      if not is_across(box, width) { faults.push("the box at {box.x}, {box.y} runs off the side") }
      if boxes[..index].any(other => other.overlaps(box)) {
        faults.push("the box at {box.x}, {box.y} overlaps")
      }
    }

    expect (width, height, faults) == (width, height, [])
  }
}
