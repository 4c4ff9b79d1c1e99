// What the page's tests share: ways to play, and to read the drawing back.
import test_tabs { BrowserTab, css }
import ./rules/helpers { at, names }
import ./rules/square { Square }

// The squares that a patch is drawn on, in reading order. Each box in its path starts in one.
pub fn squares_drawn(tab: BrowserTab, selector: Str) -> Text {
  if tab.count(css(selector)) == 0 { return "" }
  path = tab.attribute(css(selector), "d") else panic("{selector} isn't a path")
  var squares = Set<Square>()
  for box in path.split('M').list()[1..] { squares.add(square_at(box.cut('h').0)) }
  names(squares.keys().sorted_by(it => (it.y, it.x)))
}

// The square that has a point such as "60 100".
pub fn square_at(point: Str) -> Square {
  [x, y] = point.words().list().map(word => word.to_float() else panic("{point} isn't a point"))
    else panic("{point} isn't a point")
  Square {
    x: (x / 40.0).floor().to_int_clamped(-9, 99),
    y: (y / 40.0).floor().to_int_clamped(-9, 99),
  }
}

pub fn standing(tab: BrowserTab, section: Str) -> Text {
  squares_drawn(tab, "#hill [data-section={section}] .joints")
}

pub fn held(tab: BrowserTab) -> Text { squares_drawn(tab, "#hill .held .joints") }

// A square's middle, in the drawing's units.
pub fn middle_of(name: Str) -> (F64, F64) { (F64(at(name).x * 40 + 20), F64(at(name).y * 40 + 20)) }

pub fn point_to(tab: BrowserTab, name: Str) {
  (x, y) = middle_of(name)
  tab.point_at(css("#hill"), x, y)
}

pub fn click_on(tab: BrowserTab, name: Str) {
  point_to(tab, name)
  tab.pointer_down()
  tab.pointer_up()
}
