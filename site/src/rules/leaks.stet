// The ways that the flock can get off the map.
import ./hill { Hill }
import ./routes { explore, leads }
import ./square { Square }

// `route` runs from a ewe, through `gap`, to the edge.
pub data Leak { gap: List<Square>, route: List<Square> }

pub spec fn is_way_out(hill: Hill, open: Set<Square>, route: [Square]) -> Bool {
  route.size > 0
    and leads(open, hill.ewes, route, route[route.size - 1])
    and hill.is_edge(route[route.size - 1])
}

pub spec fn goes_through(route: [Square], gap: [Square]) -> Bool {
  any square in route { gap.has(square) }
}

pub spec fn is_shortest_way_out(
  hill: Hill,
  open: Set<Square>,
  avoided: [Square],
  route: [Square],
) -> Bool {
  is_way_out(hill, open, route) and not goes_through(route, avoided) and every other: List<Square> {
    if is_way_out(hill, open, other) { goes_through(other, avoided) or route.size <= other.size }
  }
}

pub fn without(squares: Set<Square>, left_out: [Square]) -> Set<Square> {
  claim every square: Square {
    result.has(square) == (squares.has(square) and not left_out.has(square))
  }

  var rest = copy squares
  for square in left_out { _ = rest.swap_remove(square) }
  rest
}

// The shortest way out that keeps off the squares in `avoided`.
fn way_out(hill: Hill, open: Set<Square>, avoided: [Square]) -> List<Square>? {
  claim if result is some(route) { is_shortest_way_out(hill, open, avoided, route) }
  claim if result is none {
    every route: List<Square> {
      if is_way_out(hill, open, route) { goes_through(route, avoided) }
    }
  }

  allowed = without(open, avoided)
  routes = explore(allowed, hill.ewes)
  exits = routes.keys().filter(goal => hill.is_edge(goal))
  prove every route: List<Square> {
    if is_way_out(hill, open, route) and not goes_through(route, avoided) {
      exits.has(route[route.size - 1]) and routes[route[route.size - 1]].size <= route.size
    }
  } by {
    prove every square in route { allowed.has(square) }
    prove leads(allowed, hill.ewes, route, route[route.size - 1])
  }

  nearest = try exits.min_by(exit => routes[exit].size)
  routes[nearest]
}

// Finds a route through each of `gaps`. They're only suggestions, so nothing here trusts them.
pub fn find_leaks(hill: Hill, open: Set<Square>, gaps: [List<Square>]) -> List<Leak> {
  // Each leak can really be walked.
  claim every leak in result {
    is_way_out(hill, open, leak.route) and goes_through(leak.route, leak.gap)
  }

  // No leak is left out: there's no way off the map but through one of these gaps.
  claim every route: List<Square> {
    if is_way_out(hill, open, route) {
      any leak in result { goes_through(route, leak.gap) }
    }
  }

  // A wall could stand on each gap, unless there's nowhere on its route that one could.
  claim every leak in result {
    (every square in leak.gap { open.has(square) and hill.can_bear_wall(square) })
      or every square in leak.route { not hill.can_bear_wall(square) }
  }

  var leaks = List<Leak>()
  for gap in gaps {
    if not gap.all(square => open.has(square) and hill.can_bear_wall(square)) { continue }
    others = gaps.flat_map(other => other).filter(square => not gap.has(square))
    route = way_out(hill, open, others) else continue
    if route.any(square => gap.has(square)) { leaks.push(Leak { gap, route }) }
  }

  // If the suggestions missed a way out, its gap is the last place where a wall could stop it. If
  // there's no such place, it's still a leak, and is shown where it leaves the map.
  loop {
    route = way_out(hill, open, leaks.flat_map(leak => leak.gap)) else return leaks
    last = route.last_where(square => hill.can_bear_wall(square)) else route[route.size - 1]
    leaks.push(Leak { gap: [last], route })
  }
}

// The step by which the route slips between two corners at its gap, if it does.
pub fn Leak.squeeze(self, open: Set<Square>) -> (Square, Square)? {
  for step in 1..@route.size {
    (from, to) = (@route[step - 1], @route[step])
    is_pinched =
      not open.has(Square { x: from.x, y: to.y }) and not open.has(Square { x: to.x, y: from.y })
    if is_pinched and (@gap.has(from) or @gap.has(to)) { return (from, to) }
  }

  none
}
