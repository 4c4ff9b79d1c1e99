import test_tabs { BrowserTab, css, open_tab, wait }
import ./playing { build_first_fold, lay, square_at }
import ./rules/helpers { at, names }

const route: List<Square> = [at("C2"), at("D3"), at("D2"), at("C2"), at("C1")]

fn part_way(step: Int, share: F64) -> Progress { Progress { run: 0, step, share } }

test "the dog glides in a straight line from the middle of one square to the next" {
  expect position_on(route, part_way(0, 0.0)) == Point { x: 100.0, y: 60.0 }
  expect position_on(route, part_way(0, 0.25)) == Point { x: 110.0, y: 70.0 }
  expect position_on(route, part_way(1, 0.75)) == Point { x: 140.0, y: 70.0 }
  expect position_on(route, part_way(2, 0.25)) == Point { x: 130.0, y: 60.0 }
  expect position_on(route, part_way(3, 0.5)) == Point { x: 100.0, y: 40.0 }
  expect position_on(route, part_way(4, 0.0)) == Point { x: 100.0, y: 20.0 }
}

test "he faces the way that he last went sideways" {
  expect List.filled_by(5, step => faces_left(route, part_way(step, 0.0)))
    == [false, false, true, true, true]
}

// Where the dog is drawn, as in "100 60".
fn dog_at(tab: BrowserTab) -> Text {
  transform = tab.attribute(css(".running-dog"), "transform") else panic("there's no dog")
  transform.cut(')').0.replace("translate(", "")
}

test "on the page he moves a little at every frame, with his trail right behind him"
    with test_tabs {
  tab = open_tab("/")
  build_first_fold(tab)
  lay(tab, "Rod", "H4")
  tab.click("Send the dog")

  // He runs E5 F5 G5 H6 H7 H8, and covers 0.36 of a square in 40 ms.
  for frame in 0..16 {
    steps = min(0.36 * F64(frame), 5.0)
    (x, y) = (180.0 + 40.0 * min(steps, 3.0), 180.0 + 40.0 * max(steps - 2.0, 0.0))
    [drawn_x, drawn_y] =
      dog_at(tab).words().list().filter_map(word => word.to_float()) else panic("it isn't a point")
    expect (drawn_x - x).hypot(drawn_y - y) < 0.01
    points = (tab.attribute(css(".findings .trail"), "points") else "").split(',').list()
    expect points[..points.size - 1]
      == ["180 180", "220 180", "260 180", "300 220", "300 260", "300 300"][..steps.floor()
          .to_int_clamped(0, 5)
        + 1]
    expect points[points.size - 1] == dog_at(tab)
    wait(40ms)
  }
}

test "he runs the leaks in turn, and each is numbered only once he has been through it"
    with test_tabs {
  tab = open_tab("/")
  lay(tab, "Rod", "H4", pose: "r")
  lay(tab, "Corner", "G8", pose: "f")
  lay(tab, "Elbow", "B8")
  tab.click("Send the dog")
  var visits = Set<(Text, Square)>(), facing_left = Set<Square>()
  while tab.count(css(".running-dog")) == 1 {
    square = square_at(dog_at(tab))
    visits.add((tab.texts(css(".marker")).join(" "), square))
    if (tab.attribute(css(".running-dog"), "transform") else "").contains("scale(-") {
      facing_left.add(square)
    }

    wait(40ms)
  }

  expect visits.keys().map(((numbered, square)) => "{numbered}:{square.name()}").join(" ")
    == ":E5 :F5 :G5 :H6 :H7 :H8 1:E5 1:E6 1:E7 1:D8"
  expect names(facing_left.keys()) == "E7 D8"
  expect tab.texts(css(".marker")) == ["1", "2"]
}

test "a leak's arrow points off whichever side of the map it leaves by" {
  hill = Hill.read(". . . .\n. E . .\n. . . .")
  expect ["D2", "B3", "A2", "B1"].map(name => outward(hill, at(name))) == [0, 90, 180, 270]
}
