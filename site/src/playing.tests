// What the page's tests share: ways to play, and to read the drawing back.
import json
import test_tabs { BrowserTab, css, open_tab }
import ./hills/diary { Diary, Draft }
import ./hills/link { code_for }
import ./hills/place { Place }
import ./hills/plan { plan_of }
import ./hills/samples { made_nook }
import ./rules/fold { fold_on }
import ./rules/helpers { at, names, nook }
import ./rules/square { Square }
import ./rules/wall { Wall }

// The squares that a patch is drawn on, in reading order. Each box in its path starts in one.
pub fn squares_under(tab: BrowserTab, selector: Str) -> List<Square> {
  if tab.count(css(selector)) == 0 { return [] }
  path = tab.attribute(css(selector), "d") else panic("{selector} isn't a path")
  var squares = Set<Square>()
  for box in path.split('M').list()[1..] { squares.add(square_at(box.cut('h').0)) }
  squares.keys().sorted_by(it => (it.y, it.x))
}

pub fn squares_drawn(tab: BrowserTab, selector: Str) -> Text { names(squares_under(tab, selector)) }

// The square that has a point such as "60 100".
pub fn square_at(point: Str) -> Square {
  [x, y] = point.words().list().map(word => word.to_float() else panic("{point} isn't a point"))
    else panic("{point} isn't a point")
  Square {
    x: (x / 40.0).floor().to_int_clamped(-9, 99),
    y: (y / 40.0).floor().to_int_clamped(-9, 99),
  }
}

pub fn standing(tab: BrowserTab, section: Str) -> Text {
  squares_drawn(tab, "#hill [data-section={section}] .joints")
}

pub fn held(tab: BrowserTab) -> Text { squares_drawn(tab, "#hill .held .joints") }

// A square's middle, in the drawing's units.
pub fn middle_of(name: Str) -> (F64, F64) { (F64(at(name).x * 40 + 20), F64(at(name).y * 40 + 20)) }

pub fn point_to(tab: BrowserTab, name: Str) {
  (x, y) = middle_of(name)
  tab.point_at(css("#hill"), x, y)
}

pub fn click_on(tab: BrowserTab, name: Str) {
  point_to(tab, name)
  tab.pointer_down()
  tab.pointer_up()
}

// Lays a section from the cart with the keyboard, after pressing the keys in `pose`, such as "f r".
pub fn lay(tab: BrowserTab, section: Str, name: Str, pose: Str = "") {
  tab.press_in(section, "enter")
  for key in pose.words() { tab.press(key) }
  (_, some(rest)) = hint_shown(tab).cut_text(" at ") else panic("it isn't on the hill")
  from = at(rest.cut('.').0.cut(':').0)
  (right, down) = (at(name).x - from.x, at(name).y - from.y)
  for _ in 0..right.abs() {
    tab.press(if right > 0 { "right" } else { "left" })
  }

  for _ in 0..down.abs() {
    tab.press(if down > 0 { "down" } else { "up" })
  }

  tab.press("enter")
}

// This scores 52 on Home Paddock.
pub fn build_first_fold(tab: BrowserTab) {
  lay(tab, "Rod", "G4", pose: "r")
  lay(tab, "Corner", "G8", pose: "f")
  lay(tab, "Crook", "C8")
}

// This scores 7 on Little Nook.
pub fn build_small_fold(tab: BrowserTab) { lay(tab, "Corner", "D4", pose: "f") }

pub fn run_dog(tab: BrowserTab) {
  tab.click("Send the dog")
  tab.click("Skip ahead")
}

pub fn score_seven(tab: BrowserTab) {
  build_small_fold(tab)
  run_dog(tab)
}

pub fn choose_hill(tab: BrowserTab, place: Str) {
  tab.click("Hills")
  tab.click(css("[data-place={place}]"))
}

// What the list of hills says of one, and how many stars it gives it.
pub fn card_of(tab: BrowserTab, place: Str) -> (Text, Int) {
  tab.click("Hills")
  words = tab.texts(css("[data-place={place}] small"))[0]
  stars = tab.count(css("[data-place={place}] .earned"))
  tab.click("Close")
  (words, stars)
}

// The button for the best fold, if there is one, and the stars beside it.
pub fn best_shown(tab: BrowserTab) -> (Text, Int) {
  (tab.texts(css(".goals button")).join(""), tab.count(css(".goals .earned")))
}

pub fn targets(tab: BrowserTab) -> Text { tab.texts(css(".goals li")).join(", ") }

pub fn notices(tab: BrowserTab) -> List<Text> { tab.texts(css(".notice p")) }

pub fn hint_shown(tab: BrowserTab) -> Text { tab.texts(css(".hint"))[0] }

pub fn report(tab: BrowserTab) -> List<Text> { tab.texts(css(".outcome :is(h3, p, li)")) }

// The squares that a trail is drawn through, in order.
pub fn trail(tab: BrowserTab, within: Str) -> Text {
  points = tab.attribute(css("{within} .trail"), "points") else panic("there's no trail")
  names(points.split(',').list().map(point => square_at(point)))
}

pub fn save_in(tab: BrowserTab) -> Text? { tab.stored(:local, "sheepfold") }

// Saves this text as another tab would. Unless it's heard, `tab` gets no news of it.
pub fn store_save(tab: BrowserTab, text: Str?, is_heard: Bool = true) {
  tab.store(:local, "sheepfold", text, is_heard: is_heard)
}

// The two tabs are in different browsers, so that the test decides when a save gets through.
pub fn pass_save(from: BrowserTab, to: BrowserTab, is_heard: Bool = true) {
  store_save(to, save_in(from), is_heard: is_heard)
}

// Opens the page on a hill where these walls are already standing.
pub fn open_with(place: Place, walls: [Wall]) -> BrowserTab {
  var diary = Diary()
  diary.go_to(place)
  diary.keep_walls(place, walls)
  open_on(json.encode(diary))
}

pub fn open_on(saved: Str) -> BrowserTab {
  tab = open_tab("/")
  store_save(tab, saved)
  tab.reload()
  tab
}

pub fn address_of(code: Str) -> Text { "/#hill={code}" }

// The address of a link to Little Nook, with these walls as the maker's.
pub fn nook_link(walls: [Wall], title: Str = "Little Nook") -> Text {
  address_of(code_for(made_nook(walls, title)))
}

pub fn hill_shown(tab: BrowserTab) -> Text { tab.texts(css("h2"))[0] }

// Each of "Your hills", with a * for each star, as in "Little Nook, Best: 7*".
pub fn own_hills(tab: BrowserTab) -> List<Text> {
  tab.click("Hills")
  (titles, records) = (tab.texts(css(".own-hill strong")), tab.texts(css(".own-hill small")))
  cards = List.filled_by(titles.size, index => {
    stars = tab.count(css(".own-hill:nth-of-type({index + 1}) .earned"))
    "{titles[index]}, {records[index]}{"*".repeat(stars)}"
  })

  tab.click("Close")
  cards
}

// The first is number 1.
pub fn choose_own_hill(tab: BrowserTab, number: Int) {
  tab.click("Hills")
  tab.click(css(".own-hill:nth-of-type({number}) .hill-card"))
}

pub fn remove_own_hill(tab: BrowserTab, number: Int, answer: Str = "Remove") {
  tab.click("Hills")
  tab.click(css(".own-hill:nth-of-type({number}) [aria-label^=Remove]"))
  tab.click(css(".confirm button", text: answer))
  tab.click("Close")
}

pub fn open_make_a_hill(tab: BrowserTab) {
  tab.click("Hills")
  tab.click("Make a hill")
}

pub fn start_draft(tab: BrowserTab, width: Int, height: Int) {
  open_make_a_hill(tab)
  tab.type(css("[aria-label=Width]"), "{width}")
  tab.type(css("[aria-label=Height]"), "{height}")
  tab.click("Start with thin grass")
}

pub fn start_copy(tab: BrowserTab) {
  open_make_a_hill(tab)
  tab.click("Start with a copy")
}

pub fn finish_copy(tab: BrowserTab, title: Str) {
  start_copy(tab)
  if tab.count(css(".confirm")) > 0 { tab.click("Replace") }
  tab.type("Title", title)
  score_seven(tab)
  tab.click("Finish")
}

pub fn return_to_draft(tab: BrowserTab) {
  tab.click("Hills")
  tab.click(css(".draft-card"))
}

// Opens the page on a draft of Little Nook, where these walls are standing.
pub fn open_nook_draft(walls: [Wall], take diary: Diary = Diary()) -> BrowserTab {
  diary.keep_draft(Draft { plan: plan_of("Little Nook", fold_on(nook(), walls)), is_open: true })
  open_on(json.encode(diary))
}

// One stroke of a brush, in straight lines through squares such as "A1 E1".
pub fn paint(tab: BrowserTab, brush: Str, through: Str) {
  tab.click(brush)
  for index, name in through.words().list() {
    point_to(tab, name)
    if index == 0 { tab.pointer_down() }
  }

  tab.pointer_up()
}

// This scores 14 on Little Nook.
pub fn build_wide_fold(tab: BrowserTab) {
  lay(tab, "Rod", "F2")
  lay(tab, "Corner", "E5", pose: "f")
  lay(tab, "Stub", "B5", pose: "r")
}

pub fn ground_on(tab: BrowserTab, squares: Str) -> Text {
  squares.words()
    .list()
    .filter_map(name => tab.attribute(css("#hill [data-square={name}]"), "data-ground"))
    .join(" ")
}
