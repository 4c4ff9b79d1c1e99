import ./helpers { at, names }

fn laps(squares: Str) -> List<Text> {
  laps_of(squares.words().list().map(name => at(name))).map(lap => names(lap))
}

test "a lap goes clockwise round the inside of the wall" {
  expect laps("B2 A1 B1 C1 A2 C2 A3 B3 C3") == ["A1 B1 C1 C2 C3 B3 A3 A2 A1"]
}

test "a lap goes down a dead end and back, and each pen has its own" {
  expect laps("A1 B1 C1 E3") == ["A1 B1 C1 B1 A1", "E3"]
}

test "a lap ends where it began, and stays inside, a step at a time" (bits: u64) {
  all = List.filled_by(36, index => Square { x: index % 6, y: index / 6 })
  inside = all.filter(square => (bits >> (square.y * 6 + square.x)) & 1 == 1)
  for lap in laps_of(inside) {
    expect lap.first() == lap.last() and lap.all(square => inside.has(square))
    for step in 1..lap.size { expect lap[step - 1].neighbors().has(lap[step]) }
  }
}
