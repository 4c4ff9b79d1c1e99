import ./helpers { at, names }

fn squares(list: Str) -> List<Square> { list.words().list().map(name => at(name)) }

test "a route can squeeze between two corners, but can't jump" {
  routes = explore(Set.of(squares("A1 B2 C2 E2")), [at("A1")])
  expect names(routes.keys()) == "A1 B2 C2"
  expect names(routes[at("C2")]) == "A1 B2 C2"
}

test "a route sets out from the nearest start, and keeps straight where it can" {
  open = Set.of(squares("A1 B1 C1 D1 E1 F1 A2 B2 C2 D2 E2 F2"))
  routes = explore(open, squares("A2 F2"))
  expect names(routes[at("C2")]) == "A2 B2 C2"
  expect names(routes[at("D2")]) == "F2 E2 D2"
}

test "nothing is reached from a square that isn't open" {
  expect explore(Set.of(squares("B1")), [at("A1")]).is_empty()
}

test "every route is as short as can be, and the nearest come first" (blocked: u64) {
  all = List.filled_by(36, index => Square { x: index % 6, y: index / 6 })
  open = Set.of(all.filter(square => (blocked >> (square.y * 6 + square.x)) & 1 == 0))
  routes = explore(open, [at("C3")])
  lengths = routes.values().map(route => route.size)
  expect lengths == lengths.sorted()
  for square, route in routes {
    for next in square.neighbors() {
      if open.has(next) { expect routes[next].size <= route.size + 1 }
    }
  }
}
