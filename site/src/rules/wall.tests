const c3 = Square { x: 2, y: 2 }

fn names(wall: Wall) -> Text {
  wall.squares().map(square => square.name()).sorted().join(" ")
}

// The wall's squares, slid into the top left corner so that two shapes can be compared.
fn outline(wall: Wall) -> List<(Int, Int)> {
  squares = wall.squares()
  left = squares.map(square => square.x).min() else panic("a section has stones")
  top = squares.map(square => square.y).min() else panic("a section has stones")
  squares.map(square => (square.x - left, square.y - top)).sorted()
}

test "a turn is clockwise" {
  crook = Wall { section: :crook, at: c3 }
  expect names(crook) == "B2 B3 C3 D3"
  expect names(crook.turned(c3)) == "C2 C3 C4 D2"
  expect names(crook.turned(c3).turned(c3)) == "B3 C3 D3 D4"
}

test "a flip swaps left and right, even after a turn" {
  crook = Wall { section: :crook, at: c3 }
  expect names(crook.flipped(c3)) == "B3 C3 D2 D3"
  expect names(crook.turned(c3).flipped(c3)) == "B2 C2 C3 C4"
}

test "a wall can be turned about any of its stones" {
  expect names(Wall { section: :rod, at: c3 }.turned(Square { x: 1, y: 2 })) == "B3 B4 B5"
}

test "there are a dozen sections, and no turn or flip makes one into another" {
  var owners = Map<List<(Int, Int)>, Section>()
  for section in Section.all {
    var wall = Wall { section, at: c3 }
    for pose in 0..8 {
      expect owners.get_or_insert(outline(wall), section) == section
      wall = if pose == 3 { wall.flipped(c3) } else { wall.turned(c3) }
    }
  }

  expect Section.all.size == 12
}

test "a section is held by one of its own stones, and has no diagonal joint to leak through" {
  squares = Wall { section: each(Section.all), at: c3 }.squares()
  var joined: List<Square> = [c3]
  for _ in squares {
    joined = squares.filter(a => joined.any(b => (a.x - b.x).abs() + (a.y - b.y).abs() <= 1))
  }

  expect joined == squares and squares.has(c3)
}
