import test_tabs { BrowserTab, css, open_tab, wait }
import ./hills/place { Place, the_eight }
import ./playing {
  build_first_fold, choose_hill, click_on, hill_shown, lay, nook_link, open_with, report, run_dog,
  square_at, squares_drawn, trail,
}
import ./rules/helpers { at, names, small_fold }
import ./rules/square { Square }
import ./rules/wall { Section, Turns, Wall }

with test_tabs

test "the README's first fold can be built as it says, and gets the report that it shows" {
  tab = open_tab("/")
  for (section, keys, square) in [("Rod", "r", "G4"), ("Corner", "f", "G8"), ("Crook", "", "C8")] {
    tab.click(section)
    for key in keys.words() { tab.press(key) }
    click_on(tab, square)
  }

  tab.set_frame_rate(4)
  tab.click("Send the dog")
  wait(6s)
  expect report(tab) == [
    "52 points of grazing",
    "6 lush × 3 + 15 fair × 2 + 4 thin × 1",
    "Find 10 more for the next star.",
  ]
  expect tab.count(css(".outcome .earned")) == 2
}

test "the dog runs his lap before any grass is counted, and then the sum is shown" {
  tab = open_tab("/")
  tab.set_frame_rate(10)
  build_first_fold(tab)
  tab.click("Send the dog")
  wait(1s)
  expect report(tab) == ["The dog is testing the fold…"]
  expect tab.count(css(".running-dog")) == 1 and tab.count(css(".counted")) == 0
  wait(5s)
  expect report(tab)[..2] == ["52 points of grazing", "6 lush × 3 + 15 fair × 2 + 4 thin × 1"]
  expect tab.count(css(".running-dog")) == 0 and tab.count(css(".counted")) == 25
  expect tab.texts(css(".counted text")).sum(text => text.to_int() else panic("not a number")) == 52
  expect ["C7", "F6", "E7"].flat_map(name => tab.texts(css("[data-counted={name}] text")))
    == ["1", "2", "3"]
}

test "all through the count, the figure and its stars match the squares that are lit" {
  tab = open_tab("/")
  tab.set_frame_rate(10)
  build_first_fold(tab)
  tab.click("Send the dog")
  var figures = List<Int>()
  while tab.is_visible("Skip ahead") {
    wait(100ms)
    lit = tab.texts(css(".counted text"))
    if lit.is_empty() {
      expect tab.count(css(".score")) == 0
      continue
    }

    (lush, fair, thin) =
      (lit.count(it => it == "3"), lit.count(it => it == "2"), lit.count(it => it == "1"))
    figure = 3 * lush + 2 * fair + thin
    expect report(tab)[..2]
      == ["{figure} points of grazing", "{lush} lush × 3 + {fair} fair × 2 + {thin} thin × 1"]
    expect tab.count(css(".outcome .earned")) == if figure >= 48 { 2 } else { 1 }
    figures.push(figure)
  }

  expect figures.size >= 10 and figures == figures.sorted() and figures.last() == 52
}

test "each leak is listed, and drawn as a trail from a ewe to the edge" {
  tab = open_tab("/")
  lay(tab, "Rod", "H4", pose: "r")
  lay(tab, "Corner", "G8", pose: "f")
  lay(tab, "Elbow", "B8")
  run_dog(tab)
  expect report(tab) == ["The dog found 2 leaks", "A diagonal squeeze from G5 to H6", "A gap at D8"]
  expect trail(tab, "[data-leak='1']") == "E5 F5 G5 H6 H7 H8"
  expect trail(tab, "[data-leak='2']") == "E5 E6 E7 D8"
  expect tab.attribute(css(".marker", text: "1"), "transform") == "translate(300 220)"
  expect squares_drawn(tab, "[data-leak='2'] .fault") == "D8"
  expect tab.count(css(".counted")) == 0
}

test "the trails stay while a section is carried, and go when it's laid" {
  tab = open_tab("/")
  run_dog(tab)
  tab.press_in("Rod", "enter")
  tab.press("up")
  expect tab.count(css(".leak")) > 0
  tab.press("enter")
  expect tab.count(css(".leak")) == 0
}

test "changing a wall calls the dog off, so no score is given for the old fold" {
  tab = open_tab("/")
  build_first_fold(tab)
  tab.press("d")
  wait(500ms)
  tab.click("Undo")
  wait(6s)
  expect tab.count(css(".running-dog, .counted, .score")) == 0 and tab.is_visible("Send the dog")
}

test "a wall that's in mid-air is tested where it stood" {
  tab = open_tab("/")
  build_first_fold(tab)
  tab.press("left")
  run_dog(tab)
  expect report(tab)[0] == "52 points of grazing" and tab.count(css(".held")) == 0
}

test "with reduced motion, the report comes at once" {
  tab = open_tab("/")
  tab.set_reduced_motion(true)
  build_first_fold(tab)
  tab.click("Send the dog")
  expect report(tab)[0] == "52 points of grazing"
}

test "on every hill, the old shepherd's walls are given his score and three stars" {
  set_time_limit(120s)
  index = each(0..the_eight.size)
  (place, score) = (the_eight[index], [68, 98, 148, 216, 202, 162, 164, 133][index])
  tab = open_with(place, place.original_fold().walls)
  run_dog(tab)
  expect report(tab)[0] == "{score} points of grazing"
  expect report(tab)[2] == "That’s as wide as the old shepherd’s own fold!"
  expect tab.texts(css(".counted text")).sum(text => text.to_int() else 0) == score
  expect tab.count(css(".outcome .earned")) == 3
}

test "the eighth hill leads on to the player's own, once there is one" {
  set_time_limit(120s)
  tab = open_with(:black_moss, Place.black_moss.original_fold().walls)
  run_dog(tab)
  expect report(tab)[0] == "133 points of grazing" and tab.count(css(".outcome button")) == 0
  tab.visit(nook_link(small_fold))
  choose_hill(tab, "black_moss")
  run_dog(tab)
  tab.click("On to Little Nook")
  expect hill_shown(tab) == "Little Nook"
}

fn wall(section: Section, name: Str, turns: Turns = 0, is_flipped: Bool = false) -> Wall {
  Wall { section, at: at(name), turns, is_flipped }
}

test "a closed fold with bog in it scores nothing, and the way to the bog is shown" {
  walls = [
    wall(:stub, "G11"),
    wall(:rod, "A7", turns: 1),
    wall(:elbow, "A4", turns: 1),
    wall(:crook, "J11", is_flipped: true),
    wall(:anvil, "E11", turns: 2),
    wall(:adder, "O6", turns: 3),
    wall(:thorn, "J1", turns: 2),
    wall(:corner, "A11"),
    wall(:stair, "M2", turns: 2),
  ]

  tab = open_with(:mire_foot, walls)
  tab.click("Send the dog")
  wait(150ms)
  expect trail(tab, ".findings") == "J5 J6 J6" and tab.count(css(".findings .fault")) == 0
  tab.click("Skip ahead")
  expect report(tab)
    == ["Closed, but there’s bog inside", "A ewe can walk into it at I7. Wall it out."]
  expect trail(tab, ".findings") == "J5 J6 I7"
  expect squares_drawn(tab, ".findings .fault") == "H7 I7 G8 H8 I8 H9 I9"
  expect tab.count(css(".counted, .earned")) == 0
}

test "a ewe who's shut away from the spring is pointed out, and the fold scores nothing" {
  walls = [
    wall(:stub, "B10", turns: 1),
    wall(:rod, "L13"),
    wall(:elbow, "H11"),
    wall(:crook, "H4", turns: 2),
    wall(:dogleg, "E10", is_flipped: true),
    wall(:anvil, "I13", turns: 2),
    wall(:trough, "L4", turns: 1),
    wall(:adder, "Q6", is_flipped: true),
    wall(:thorn, "G1", turns: 2),
    wall(:corner, "B1", turns: 1),
    wall(:stair, "J8", turns: 2),
    wall(:swan, "M10"),
  ]

  tab = open_with(:the_stray, walls)
  run_dog(tab)
  expect report(tab) == ["Closed, but short of water", "The ewe at P3 can’t reach a spring."]
  expect squares_drawn(tab, ".findings .fault") == "P3"
  expect tab.count(css(".counted, .earned")) == 0
}

test "a wide gap is listed by its squares, and a hill with no walls is open hillside" {
  tab = open_tab("/")
  run_dog(tab)
  expect report(tab) == ["The dog found 1 leak", "Open hillside, 8 squares across"]
  build_first_fold(tab)
  lay(tab, "Crook", "J2")
  lay(tab, "Elbow", "B8")
  lay(tab, "Rod", "K6")
  run_dog(tab)
  expect report(tab) == ["The dog found 2 leaks", "A gap across G3, G4 and G5", "A gap at D8"]
  expect tab.attribute(css("[data-leak='2'] .arrow"), "transform")
    == "translate(140 300) rotate(90)"
}

test "the dog is drawn along the leak, a square after another" {
  tab = open_tab("/")
  build_first_fold(tab)
  lay(tab, "Rod", "H4")
  tab.click("Send the dog")
  var visited = Set<Square>()
  while tab.count(css(".running-dog")) == 1 {
    transform = tab.attribute(css(".running-dog"), "transform") else ""
    visited.add(square_at(transform.cut(')').0.replace("translate(", "")))
    wait(40ms)
  }

  expect names(visited.keys()) == "E5 F5 G5 H6 H7 H8"
}

test "once the grass is counted, only what's outside the fold is in shade" {
  tab = open_tab("/")
  build_first_fold(tab)
  run_dog(tab)
  shaded = squares_drawn(tab, ".findings .shade").words().list()

  // Of the 88 squares, 16 are rock, 12 are wall and 26 are inside.
  expect shaded.size == 34 and shaded.has("H4") and not shaded.has("F4")
}

// Builds the old shepherd's fold, all but these sections, and sends the dog.
fn old_fold_tested(place: Place, left_out: [Section]) -> BrowserTab {
  tab = open_with(place, place.original_fold().walls.filter(wall => not left_out.has(wall.section)))
  run_dog(tab)
  tab
}

fn marked(tab: BrowserTab, leak: Int) -> Text { squares_drawn(tab, "[data-leak='{leak}'] .fault") }

test "a hole beside the bog is marked on the grass, and a wall there mends it" {
  tab = old_fold_tested(:mire_foot, [:elbow])
  expect report(tab) == ["The dog found 1 leak", "A gap across I6, J6 and J7"]
  expect marked(tab, 1) == "I6 J6 J7"

  // His path still crosses the bog, at I8 and I9.
  expect trail(tab, "[data-leak='1']") == "J5 J6 J7 I8 I9 I10 I11"
  lay(tab, "Elbow", "J6", pose: "r r")
  run_dog(tab)
  expect report(tab)[0] == "148 points of grazing"
}

test "a gap keeps to the grass, even if a line across the bog is as short or shorter" {
  (place, section, words, squares) = each(
    (Place.raven_scar, Section.crook, "A gap across D8, D9, C10 and D10", "D8 D9 C10 D10"),
    (Place.the_stray, Section.crook, "A gap across L7, L8, L9 and M9", "L7 L8 L9 M9"),
    (Place.black_moss, Section.rod, "A gap across L5, L6 and L7", "L5 L6 L7"),
  )

  tab = old_fold_tested(place, [section])
  expect report(tab) == ["The dog found 1 leak", words]
  expect marked(tab, 1) == squares
}

test "a spring is never marked as a gap" {
  tab = open_with(:two_springs, [])
  run_dog(tab)
  expect report(tab)
    == ["The dog found 3 leaks"] + [8, 15, 8].map(size => "Open hillside, {size} squares across")
  expect marked(tab, 1) == "D4 E4 F4 D5 F5 D6 E6 F6"
  expect marked(tab, 3) == "D8 E8 F8 D9 F9 D10 E10 F10"
  expect not marked(tab, 2).contains("D7")
}

test "a gap may lie beyond the bog, though filling it would leave the bog inside" {
  tab = old_fold_tested(:mire_foot, [:stair])
  expect report(tab) == ["The dog found 1 leak", "A gap across F11, G11, H11 and I11"]
  expect marked(tab, 1) == "F11 G11 H11 I11"

  // The shortest way out passes the corner of the bog at G8.
  expect trail(tab, "[data-leak='1']") == "E7 F8 G9 G10 G11"
}

test "two holes that are far from any bog are marked where they are" {
  tab = old_fold_tested(:raven_scar, [:stub, :rod])
  expect report(tab)
    == ["The dog found 2 leaks", "A gap across N1, O1 and P1", "A gap across D13 and E13"]
}

test "a gap of up to six squares is listed, and a wider one is open hillside" {
  fold = Place.home_paddock.fold_of([])
  words = [6, 7].map(
    width => describe(Leak { gap: List.filled_by(width, x => Square { x, y: 7 }), route: [] }, fold)
  )
  expect words == ["A gap across A8, B8, C8, D8, E8 and F8", "Open hillside, 7 squares across"]
}

// The Crook's hole is at R6, and the Adder's at P11.
test "two holes that lie beyond one narrower place are one leak, until the first is mended" {
  tab = old_fold_tested(:black_moss, [:crook, :adder])
  expect report(tab) == ["The dog found 1 leak", "A gap across Q5, M6, N6, O6, P6 and Q6"]
  expect trail(tab, "[data-leak='1']") == "N5 O5 P5 Q5 R5"
  lay(tab, "Crook", "R6", pose: "f r r r")
  run_dog(tab)
  expect report(tab) == ["The dog found 1 leak", "A gap across P10, Q10 and R10"]
}
