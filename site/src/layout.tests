// The page in small windows.
import test_tabs { BoundingBox, BrowserTab, css, open_tab }
import ./playing { choose_hill, nook_link, start_draft }
import ./rules/helpers { small_fold, wide_fold }

with test_tabs

const widest_title = "W".repeat(30)

fn is_across(box: BoundingBox, width: Int) -> Bool {
  box.x >= 0.0 and box.x + box.width <= F64(width)
}

test "in a small window the hill can be played, and the key and the brushes fit" {
  set_time_limit(120s)
  tab = open_tab("/")
  shown = each("home_paddock", "black_moss", "wide draft", "tall draft")
  match shown {
    "wide draft" => start_draft(tab, 18, 13)
    "tall draft" => start_draft(tab, 6, 13)
    place => choose_hill(tab, place)
  }

  for (width, height) in [(320, 240), (360, 300), (412, 380), (500, 480), (568, 320), (667, 375)] {
    tab.resize(width, height)
    hill = tab.bounding_box(css("#hill"))
    expect (if shown == "tall draft" { hill.height } else { hill.width }) >= 280.0
    expect not tab.overflows_horizontally(css("html"))
    parts = css(".legend li, .brushes button")
    expect tab.bounding_boxes(parts).all(box => is_across(box, width))
    expect not tab.overflows_horizontally(parts)
  }
}

test "a notice about the widest title is all on a phone's screen" {
  tab = open_tab(nook_link(small_fold, widest_title))
  tab.resize(360, 700)
  tab.visit(nook_link(wide_fold, widest_title))
  for box in tab.bounding_boxes(css(".notice, .notice p, .notice button")) {
    expect is_across(box, 360) and box.y >= 0.0 and box.y + box.height <= 700.0
  }
}
