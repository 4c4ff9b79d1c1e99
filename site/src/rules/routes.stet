// Where an animal can walk. Everything that the dog finds out is built on this one search.
import ./square { Square, touches }

// Whether `route` walks from one of `starts` to `goal`, a step at a time and only on open squares.
pub spec fn leads(open: Set<Square>, starts: [Square], route: [Square], goal: Square) -> Bool {
  route.size > 0
    and starts.has(route[0])
    and route[route.size - 1] == goal
    and (every square in route { open.has(square) })
    and every step in 1..route.size { touches(route[step - 1], route[step]) }
}

pub spec fn can_reach(open: Set<Square>, starts: [Square], goal: Square) -> Bool {
  any route: List<Square> { leads(open, starts, route, goal) }
}

// Finds a shortest route to each square that can be reached. The nearest squares come first.
pub fn explore(open: Set<Square>, starts: [Square]) -> Map<Square, List<Square>> {
  claim every goal, route in result {
    leads(open, starts, route, goal) and route.size <= result.size
  }

  claim every goal: Square { result.has(goal) == can_reach(open, starts, goal) }
  claim every goal, route in result {
    every other: List<Square> {
      if leads(open, starts, other, goal) { route.size <= other.size }
    }
  }

  var routes = Map<Square, List<Square>>(), queue = List<Square>()
  for index, start in starts {
    invariant every done in starts[..index] { routes.has(done) or not open.has(done) }
    invariant every _, route in routes { route.size == 1 }

    if open.has(start) and not routes.has(start) {
      routes[start] = [start]
      queue.push(start)
    }
  }

  var visited = 0
  while visited < queue.size {
    // Every route so far can be walked, and no visited square has a neighbor that's still to find.
    invariant every goal, route in routes {
      leads(open, starts, route, goal) and route.size <= routes.size
    }

    invariant every square: Square { routes.has(square) == queue.has(square) }
    invariant every index in 0..visited { is_surrounded(open, routes, queue[index]) }
    invariant every start in starts { has_route(routes, start, 1) or not open.has(start) }

    // No route is more than a step longer than any that's still waiting.
    invariant every later in 0..queue.size {
      every earlier in 0..later { routes[queue[earlier]].size <= routes[queue[later]].size }
    }

    invariant visited == queue.size
      or every _, route in routes { route.size <= routes[queue[visited]].size + 1 }

    here = queue[visited]
    fresh = here.neighbors().filter(next => open.has(next) and not routes.has(next))
    step_out(edit routes, here, fresh)
    queue.extend(fresh)
    visited += 1
  }

  prove every goal: Square {
    every route: List<Square> {
      if leads(open, starts, route, goal) { has_route(routes, goal, route.size) }
    }
  } by {
    never_leaves(open, starts, routes, route, route.size - 1)
  }

  routes
}

// Gives each of `fresh` the route to `here`, with one more step.
fn step_out(edit routes: Map<Square, List<Square>>, here: Square, fresh: [Square]) {
  require routes.has(here)
  claim every square: Square {
    routes.has(square) == ((old routes).has(square) or fresh.has(square))
  }

  claim every goal, route in routes {
    if fresh.has(goal) {
      route == (old routes)[here] + [goal]
    } else {
      (old routes).get(goal) == route
    }
  }

  claim routes.size >= (old routes).size
  claim if any square in fresh { not (old routes).has(square) } { routes.size > (old routes).size }

  so_far = copy routes[here]
  for next in fresh { routes[next] = so_far + [next] }
}

spec fn has_route(routes: Map<Square, List<Square>>, goal: Square, most_squares: Int) -> Bool {
  routes.get(goal) is some(route) and route.size <= most_squares
}

// Every open square next to this one has been found, and is at most a step farther away.
spec fn is_surrounded(
  open: Set<Square>,
  routes: Map<Square, List<Square>>,
  square: Square,
) -> Bool {
  routes.get(square) is some(route) and every next: Square {
    if touches(square, next) and open.has(next) { has_route(routes, next, route.size + 1) }
  }
}

// Once every square that was found is surrounded, no route can step outside them, or get ahead.
proof fn never_leaves(
  open: Set<Square>,
  starts: [Square],
  routes: Map<Square, List<Square>>,
  route: [Square],
  step: Int,
) {
  require 0 <= step < route.size and leads(open, starts, route, route[route.size - 1])
  require every start in starts { has_route(routes, start, 1) or not open.has(start) }
  require every square: Square {
    if routes.has(square) { is_surrounded(open, routes, square) }
  }

  claim has_route(routes, route[step], step + 1)

  if step > 0 { never_leaves(open, starts, routes, route, step - 1) }
}
