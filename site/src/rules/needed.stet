// Thins out a set of squares that would close a fold, until none of them could be spared.
import ./hill { Hill }
import ./routes { explore, leads }
import ./square { Square, touches }
import ./ways_out { goes_through, is_way_out, without }

// Walls on these squares would close the fold.
pub spec fn would_close(hill: Hill, open: Set<Square>, marked: [Square]) -> Bool {
  every route: List<Square> {
    if is_way_out(hill, open, route) { goes_through(route, marked) }
  }
}

// With walls on all the other marked squares, a ewe would still get out.
pub spec fn is_needed(hill: Hill, open: Set<Square>, marked: [Square], square: Square) -> Bool {
  any route: List<Square> {
    is_way_out(hill, open, route) and meets_only(route, marked, square)
  }
}

pub spec fn meets_only(route: [Square], marked: [Square], square: Square) -> Bool {
  every step in route { step == square or not marked.has(step) }
}

// Keeps the squares that the ewes would come to first, and of those, the ones that a stranger would
// come to first from the edge. Each that's left has a clear walk on both sides of it.
pub fn only_needed(hill: Hill, open: Set<Square>, marked: [Square]) -> List<Square> {
  proved require would_close(hill, open, marked)
  claim would_close(hill, open, result)
  claim every square in result { marked.has(square) and is_needed(hill, open, result, square) }

  if marked.is_empty() { return [] }
  edge = open.keys().filter(square => hill.is_edge(square))
  inner = first_met(open, hill.ewes, marked)
  needed = first_met(open, edge, inner)

  prove every route: List<Square> {
    if is_way_out(hill, open, route) { goes_through(route, needed) }
  } by {
    prove open.has(route[route.size - 1])
    walks_back(open, hill.ewes, route, edge)
  }

  prove every square in needed {
    every there: List<Square> {
      every back: List<Square> {
        if comes_first_to(open, hill.ewes, there, marked, square)
            and comes_first_to(open, edge, back, inner, square) {
          is_needed(hill, open, needed, square)
        }
      }
    }
  } by {
    meet_halfway(hill, open, edge, there, back, needed, square)
  }

  needed
}

spec fn comes_first_to(
  open: Set<Square>,
  starts: [Square],
  route: [Square],
  marked: [Square],
  square: Square,
) -> Bool {
  // The limit lets a proof join two of these into one list.
  leads(open, starts, route, square) and meets_only(route, marked, square) and route.size <= 1 << 32
}

// The marked squares that can be walked to from `starts` without crossing another.
fn first_met(open: Set<Square>, starts: [Square], marked: [Square]) -> List<Square> {
  claim every square in result {
    marked.has(square)
      and any route: List<Square> { comes_first_to(open, starts, route, marked, square) }
  }

  claim every route: List<Square> {
    if route.size > 0
        and leads(open, starts, route, route[route.size - 1])
        and goes_through(route, marked) {
      goes_through(route, result)
    }
  }

  clear = without(open, marked)
  routes = explore(clear, starts)
  var met = List<Square>()
  for index, square in marked {
    invariant every done in marked[..index] {
      met.has(done)
        or not open.has(done)
        or not starts.has(done)
          and every from: Square { not (touches(done, from) and routes.has(from)) }
    }

    invariant every done in met {
      marked.has(done)
        and any route: List<Square> { comes_first_to(open, starts, route, marked, done) }
    }

    if not open.has(square) { continue }
    if starts.has(square) {
      prove comes_first_to(open, starts, [square], marked, square)
      met.push(square)
    } else if square.neighbors().first_where(from => routes.has(from)) is some(from) {
      prove comes_first_to(open, starts, routes[from] + [square], marked, square)
      met.push(square)
    }
  }

  prove every route: List<Square> {
    if route.size > 0
        and leads(open, starts, route, route[route.size - 1])
        and goes_through(route, marked) {
      goes_through(route, met)
    }
  } by {
    if route.find_where(square => marked.has(square)) is some(first) {
      if first > 0 {
        prove leads(clear, starts, route[..first], route[first - 1])
        prove routes.has(route[first - 1])
      }

      prove met.has(route[first])
    }
  }

  met
}

proof fn walks_back(open: Set<Square>, starts: [Square], route: [Square], ends: [Square]) {
  require route.size > 0 and leads(open, starts, route, route[route.size - 1])
  require ends.has(route[route.size - 1])
  claim leads(open, ends, route.reversed(), route[0])
}

// A walk from a ewe and a walk from the edge that end on the same square make a way out.
proof fn meet_halfway(
  hill: Hill,
  open: Set<Square>,
  edge: [Square],
  there: [Square],
  back: [Square],
  marked: [Square],
  square: Square,
) {
  require every start in edge { hill.is_edge(start) }
  require comes_first_to(open, hill.ewes, there, marked, square)
  require comes_first_to(open, edge, back, marked, square)
  claim is_needed(hill, open, marked, square)

  spec route = there + back.reversed()[1..]
  prove is_way_out(hill, open, route) and meets_only(route, marked, square)
}
