// The walks that take a ewe to the edge of the map.
import ./hill { Hill }
import ./routes { explore, leads }
import ./square { Square }

pub spec fn is_way_out(hill: Hill, open: Set<Square>, route: [Square]) -> Bool {
  route.size > 0
    and leads(open, hill.ewes, route, route[route.size - 1])
    and hill.is_edge(route[route.size - 1])
}

pub spec fn goes_through(route: [Square], gap: [Square]) -> Bool {
  any square in route { gap.has(square) }
}

pub spec fn is_shortest_way_out(
  hill: Hill,
  open: Set<Square>,
  avoided: [Square],
  route: [Square],
) -> Bool {
  is_way_out(hill, open, route) and not goes_through(route, avoided) and every other: List<Square> {
    if is_way_out(hill, open, other) { goes_through(other, avoided) or route.size <= other.size }
  }
}

pub fn without(squares: Set<Square>, left_out: [Square]) -> Set<Square> {
  claim every square: Square {
    result.has(square) == (squares.has(square) and not left_out.has(square))
  }

  var rest = copy squares
  for square in left_out { _ = rest.swap_remove(square) }
  rest
}

// The shortest way out that keeps off the squares in `avoided`.
pub fn way_out(hill: Hill, open: Set<Square>, avoided: [Square]) -> List<Square>? {
  claim if result is some(route) { is_shortest_way_out(hill, open, avoided, route) }
  claim if result is none {
    every route: List<Square> {
      if is_way_out(hill, open, route) { goes_through(route, avoided) }
    }
  }

  allowed = without(open, avoided)
  routes = explore(allowed, hill.ewes)
  exits = routes.keys().filter(goal => hill.is_edge(goal))
  prove every route: List<Square> {
    if is_way_out(hill, open, route) and not goes_through(route, avoided) {
      exits.has(route[route.size - 1]) and routes[route[route.size - 1]].size <= route.size
    }
  }

  nearest = try exits.min_by(exit => routes[exit].size)
  routes[nearest]
}

pub proof fn ends_at_first_edge(
  hill: Hill,
  open: Set<Square>,
  avoided: [Square],
  route: List<Square>,
) {
  require is_shortest_way_out(hill, open, avoided, route)
  claim every step in 0..route.size - 1 { not hill.is_edge(route[step]) } by {
    prove not hill.is_edge(route[step]) or is_way_out(hill, open, route[..step + 1])
  }
}
