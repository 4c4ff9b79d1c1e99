// A fold's leaks: the gaps that the dog marks, and his route through each.
import ./gaps { are_separate, is_in_one_piece, runs_of }
import ./hill { Hill }
import ./needed { is_needed, meets_only, only_needed, would_close }
import ./square { Square, has_no_repeats }
import ./ways_out { ends_at_first_edge, goes_through, is_way_out, way_out, without }

// `route` runs from a ewe, through `gap`, to the edge.
pub data Leak { gap: List<Square>, route: List<Square> }

// The squares of all the gaps.
pub spec fn marked_by(leaks: [Leak]) -> [Square] {
  claim every square: Square {
    result.has(square) == any leak in leaks { leak.gap.has(square) }
  }

  leaks.flat_map(leak => leak.gap)
}

// The route has nowhere that a wall could stand, so the gap is just where it leaves the map.
pub spec fn is_past_mending(hill: Hill, leak: Leak) -> Bool {
  leak.route.size > 0
    and leak.gap == [leak.route[leak.route.size - 1]]
    and every square in leak.route { not hill.can_bear_wall(square) }
}

pub fn Leak.can_be_mended(self, hill: Hill) -> Bool {
  @gap.all(square => hill.can_bear_wall(square))
}

// The two gaps share no square, and neither route goes through the other's gap.
pub spec fn keep_apart(a: Leak, b: Leak) -> Bool {
  not goes_through(a.gap, b.gap)
    and not goes_through(a.route, b.gap)
    and not goes_through(b.route, a.gap)
}

// No way out that keeps off the other gaps is shorter.
pub spec fn has_shortest_route(
  hill: Hill,
  open: Set<Square>,
  marked: [Square],
  leak: Leak,
) -> Bool {
  every other: List<Square> {
    if is_way_out(hill, open, other)
        and every square in other { leak.gap.has(square) or not marked.has(square) } {
      leak.route.size <= other.size
    }
  }
}

// Finds the gaps, and a route through each. Nothing here trusts the `suggested` squares.
pub fn find_leaks(hill: Hill, open: Set<Square>, suggested: [Square]) -> List<Leak> {
  // Each leak can really be walked.
  claim every leak in result {
    is_way_out(hill, open, leak.route) and goes_through(leak.route, leak.gap)
  }

  // No leak is left out: there's no way off the map but through one of these gaps.
  claim every route: List<Square> {
    if is_way_out(hill, open, route) {
      any leak in result { goes_through(route, leak.gap) }
    }
  }

  // A wall could stand on each gap, unless there's nowhere on its route that one could.
  claim every leak in result {
    (every square in leak.gap { open.has(square) and hill.can_bear_wall(square) })
      or is_past_mending(hill, leak)
  }

  // No square is marked twice or in vain.
  claim every later in 0..result.size {
    every earlier in 0..later { keep_apart(result[earlier], result[later]) }
  }

  claim every leak in result { has_no_repeats(leak.gap) }
  claim every leak in result { is_in_one_piece(leak.gap) }
  claim every square in marked_by(result) { is_needed(hill, open, marked_by(result), square) }
  claim every leak in result {
    is_past_mending(hill, leak) or has_shortest_route(hill, open, marked_by(result), leak)
  }

  lost = leaks_past_mending(hill, open)
  exits = lost.flat_map(leak => leak.gap)
  needed = squares_to_mend(hill, open, exits, suggested)
  marked = exits + needed
  mendable = leaks_through(hill, open, marked, needed)
  spec leaks = lost + mendable

  prove every square: Square { marked_by(leaks).has(square) == marked.has(square) }
  prove every leak in lost { keeps_to_its_gap(marked, leak) }
  prove every a in lost {
    every b in mendable { keep_apart(a, b) }
  }

  prove every leak in lost {
    every square in leak.gap { is_needed(hill, open, marked, square) }
  } by {
    prove meets_only(leak.route, marked, square)
  }

  prove every square in marked { is_needed(hill, open, marked, square) }
  prove every square in marked { is_needed(hill, open, marked_by(leaks), square) }
  prove every leak in mendable { has_shortest_route(hill, open, marked_by(leaks), leak) }
  lost + mendable
}

spec fn keeps_to_its_gap(marked: [Square], leak: Leak) -> Bool {
  every square in leak.route { leak.gap.has(square) or not marked.has(square) }
}

// A leak for each run of the `needed` squares, whose route keeps off the rest of `marked`.
fn leaks_through(hill: Hill, open: Set<Square>, marked: [Square], needed: [Square]) -> List<Leak> {
  proved require would_close(hill, open, marked)
  proved require every square in needed {
    hill.ground.has(square) and marked.has(square) and is_needed(hill, open, marked, square)
  }

  claim every square: Square { marked_by(result).has(square) == needed.has(square) }
  claim every leak in result {
    is_found_in(hill, open, marked, leak) and has_no_repeats(leak.gap) and is_in_one_piece(leak.gap)
  }

  claim every later in 0..result.size {
    every earlier in 0..later { keep_apart(result[earlier], result[later]) }
  }

  in_order = hill.ground.keys().filter(square => needed.has(square))
  prove has_no_repeats(hill.ground.keys())
  prove has_no_repeats(in_order)
  gaps = runs_of(in_order)
  var leaks = List<Leak>()
  for index, gap in gaps {
    invariant leaks.size == index
    invariant every done in 0..index {
      leaks[done].gap == gaps[done] and is_found_in(hill, open, marked, leaks[done])
    }

    leaks.push(leak_through(hill, open, marked, gap))
  }

  prove every square in needed { marked_by(leaks).has(square) } by {
    prove in_order.has(square)
    if gaps.find_where(gap => gap.has(square)) is some(index) { prove leaks[index].gap.has(square) }
  }

  prove every later in 0..leaks.size {
    every earlier in 0..later { keep_apart(leaks[earlier], leaks[later]) }
  } by {
    prove are_separate(gaps[earlier], gaps[later])
    prove every square in gaps[earlier] { marked.has(square) and not gaps[later].has(square) }
    prove every square in gaps[later] { marked.has(square) }
  }

  leaks
}

spec fn is_found_in(hill: Hill, open: Set<Square>, marked: [Square], leak: Leak) -> Bool {
  is_way_out(hill, open, leak.route)
    and goes_through(leak.route, leak.gap)
    and keeps_to_its_gap(marked, leak)
    and has_shortest_route(hill, open, marked, leak)
}

fn leak_through(hill: Hill, open: Set<Square>, marked: [Square], gap: [Square]) -> Leak {
  proved require would_close(hill, open, marked)
  proved require gap.size > 0 and is_needed(hill, open, marked, gap[0])
  claim result.gap == gap and is_found_in(hill, open, marked, result)

  route = way_out(hill, open, marked.filter(square => not gap.has(square)))

  // So the panic below is never reached.
  prove route is not none
  Leak { gap, route: route else panic("a needed square has a way out") }
}

// The ways out that never touch free grass. Only a draft can have one.
fn leaks_past_mending(hill: Hill, open: Set<Square>) -> List<Leak> {
  claim every leak in result {
    is_way_out(hill, open, leak.route) and is_past_mending(hill, leak)
  }

  claim every later in 0..result.size {
    every earlier in 0..later { keep_apart(result[earlier], result[later]) }
  }

  claim every route: List<Square> {
    if is_way_out(hill, open, route) {
      goes_through(route, marked_by(result)) or any square in route { hill.can_bear_wall(square) }
    }
  }

  var leaks = List<Leak>(), avoided = open.keys().filter(square => hill.can_bear_wall(square))
  while way_out(hill, open, avoided) is some(route) {
    invariant every square: Square {
      avoided.has(square)
        == (open.has(square) and hill.can_bear_wall(square) or marked_by(leaks).has(square))
    }

    invariant every leak in leaks {
      is_way_out(hill, open, leak.route) and is_past_mending(hill, leak)
    }

    invariant every leak in leaks {
      every square in leak.route { leak.gap.has(square) or not hill.is_edge(square) }
    }

    exit = route[route.size - 1]
    proof ends_at_first_edge(hill, open, avoided, route)
    leak = Leak { gap: [exit], route }
    prove every other in leaks { not goes_through(leak.route, other.gap) }
    leaks.push(leak)
    avoided.push(exit)
  }

  leaks
}

// Squares of free grass that would stop every way out but those through `exits`.
fn squares_to_mend(
  hill: Hill,
  open: Set<Square>,
  exits: [Square],
  suggested: [Square],
) -> List<Square> {
  proved require every route: List<Square> {
    if is_way_out(hill, open, route) {
      goes_through(route, exits) or any square in route { hill.can_bear_wall(square) }
    }
  }

  claim would_close(hill, open, exits + result)
  claim every square in result {
    open.has(square)
      and hill.can_bear_wall(square)
      and is_needed(hill, open, exits + result, square)
  }

  rest = without(open, exits)
  var marked = suggested.filter(square => rest.has(square) and hill.can_bear_wall(square))

  // If the suggestions missed a way out, it's stopped at the last place where a wall could stand.
  while way_out(hill, rest, marked) is some(route) {
    invariant every square in marked { rest.has(square) and hill.can_bear_wall(square) }

    marked.push(
      route.last_where(square => hill.can_bear_wall(square)) else panic("that one is past mending")
    )
  }

  only_needed(hill, rest, marked)
}

spec fn is_squeeze_at(gap: [Square], open: Set<Square>, from: Square, to: Square) -> Bool {
  (gap.has(from) or gap.has(to)) and every corner: Square {
    if corner.x == from.x and corner.y == to.y or corner.x == to.x and corner.y == from.y {
      not open.has(corner)
    }
  }
}

// The step by which the route slips between two corners at its gap, if it does.
pub fn Leak.squeeze(self, open: Set<Square>) -> (Square, Square)? {
  claim match result {
    some((from, to)) => any step in 1..@route.size {
      @route[step - 1] == from and @route[step] == to and is_squeeze_at(@gap, open, from, to)
    }
    none => every step in 1..@route.size {
      not is_squeeze_at(@gap, open, @route[step - 1], @route[step])
    }
  }

  for step in 1..@route.size {
    (from, to) = (@route[step - 1], @route[step])
    is_pinched =
      not open.has(Square { x: from.x, y: to.y }) and not open.has(Square { x: to.x, y: from.y })
    if is_pinched and (@gap.has(from) or @gap.has(to)) { return (from, to) }
  }

  none
}
