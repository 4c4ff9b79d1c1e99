import random
import ../hills/place { the_eight }
import ./fold { Fold }
import ./helpers { names, rocky_hill }
import ./routes { explore }

fn gaps_in(map: Str) -> List<Text> {
  hill = Hill.read(map)
  runs_of(squares_to_fill(hill, Fold(hill).open_ground())).map(gap => names(gap))
}

test "a closed fold has no gaps" { expect gaps_in("# # #\n# E #\n# # #").is_empty() }

test "each hole in the wall is one gap, however wide it is" {
  map = """
    . . . . . . . . .
    . # # . # # # # .
    . # . . . . . # .
    . # . E . E . . .
    . # . . . . . . .
    . # . . . . . # .
    . # # # # # # # .
    . . . . . . . . .
    """

  expect gaps_in(map) == ["D2", "H4 H5"]
}

test "the holes on either side of a boulder are two gaps, though their corners touch" {
  map = """
    . # # # # #
    . . . . . #
    . o . . . #
    . . . E . #
    # . . . . #
    # # # # # #
    """

  expect gaps_in(map) == ["B2", "A3 A4"]
}

test "a missing corner is a gap" {
  map = """
    . . . . . .
    . . # # # .
    . # . E # .
    . # . . # .
    . # # # # .
    """

  expect gaps_in(map) == ["B2"]
}

test "a neck inside the fold isn't taken for the gap beyond it" {
  map = """
    # # # # # # # . .
    # . . # . . # . .
    # E . . . . . . .
    # . . # . . # . .
    # # # # # # # . .
    """

  expect gaps_in(map) == ["G3"]
}

test "bog on the edge is no place for a gap, which is on the grass before it" {
  expect gaps_in("# # # # #\n# # # . ~\n# E . . ~\n# # # # #") == ["C3"]
}

// Drawn hills hardly ever need this. If the square isn't freed, E2 and G2 stand in for F1.
test "a square is free again once a later trail has turned an earlier one away from it" {
  map = """
    # # # # # . # # # # #
    # # . . . # . . # # #
    . # . . # # . # . . #
    . . . # E # # . . . .
    # . . # . . # E # . #
    . # . # # # # # . # #
    """

  expect gaps_in(map) == ["F1", "D3", "K4", "I6"]
}

fn way_out(hill: Hill, open: Set<Square>) -> List<Square>? {
  explore(open, hill.ewes).values().first_where(route => route.any(square => hill.is_edge(square)))
}

fn without(open: Set<Square>, filled: [Square]) -> Set<Square> {
  var rest = copy open
  for square in filled { _ = rest.swap_remove(square) }
  rest
}

// Every way to close the fold with at most this many squares of grass. Some square of any way out
// has to be filled, so this tries each in turn.
fn ways_to_close(hill: Hill, open: Set<Square>, squares: Int) -> List<List<Square>> {
  route = way_out(hill, open) else return [[]]
  if squares == 0 { return [] }
  route
    .filter(square => hill.ground[square] is :thin | :fair | :lush and not hill.ewes.has(square))
    .flat_map(square => {
      ways_to_close(hill, without(open, [square]), squares - 1).map(rest => rest + [square])
    })
}

fn reach_after(hill: Hill, open: Set<Square>, filled: [Square]) -> List<Square> {
  explore(without(open, filled), hill.ewes).keys()
}

test "the gaps are the fewest squares of grass that close the fold, and the farthest of those" {
  var rng = random.new(each(0..150))
  rocks = rng.next() | (rng.next() & rng.next())
  hill = rocky_hill(rocks, wet: each(0, rng.next() & rng.next()))
  open = Fold(hill).open_ground()
  filled = squares_to_fill(hill, open)
  grass = open.keys().filter(square => hill.worth(square) > 0 and not hill.ewes.has(square))
  if way_out(hill, without(open, grass)) is not none {
    // No walls could close this one, so there's nothing to suggest.
    expect filled.is_empty()
    return
  }

  expect filled.all(square => grass.has(square))
  expect way_out(hill, without(open, filled)) is none
  reach = reach_after(hill, open, filled)
  for other in ways_to_close(hill, open, filled.size) {
    expect other.size == filled.size
    expect reach_after(hill, open, other).all(square => reach.has(square))
  }
}

type Node = beyond | flock | entering(Square) | leaving(Square)

fn connect(edit room: Map<Node, Map<Node, Int>>, from: Node, to: Node, trails: Int) {
  room.get_or_insert(from, Map()).get_or_insert(to, 0) += trails
}

// The textbook minimum cut, for hills that are too large to try every way. It has no strides: a
// square that can't be filled just has room for any number of trails.
fn textbook_cut(hill: Hill, open: Set<Square>) -> List<Square> {
  var room = Map<Node, Map<Node, Int>>()
  for square in open {
    connect(
      edit room,
      :entering(square),
      :leaving(square),
      if hill.can_bear_wall(square) { 1 } else { 999 },
    )
    if hill.is_edge(square) { connect(edit room, :beyond, :entering(square), 999) }
    if hill.ewes.has(square) { connect(edit room, :leaving(square), :flock, 999) }
    for next in square.neighbors() {
      if open.has(next) { connect(edit room, :leaving(square), :entering(next), 999) }
    }
  }

  loop {
    var before = Map<Node, Node>(), waiting: List<Node> = [:beyond]
    before[:beyond] = :beyond
    while waiting.pop() is some(node) {
      onward = room.get(node) else continue
      for next, left in onward {
        if left == 0 or before.has(next) { continue }
        before[next] = node
        waiting.push(next)
      }
    }

    if not before.has(:flock) {
      return hill.ground.keys()
        .filter(square => before.has(:entering(square)) and not before.has(:leaving(square)))
    }

    var node = Node.flock
    while node != :beyond {
      connect(edit room, before[node], node, -1)
      connect(edit room, node, before[node], 1)
      node = before[node]
    }
  }
}

test "on the real hills, with squares blocked at random, the gaps are the textbook's" {
  set_time_limit(120s)
  var rng = random.new(each(0..200))
  fold = Fold(the_eight[rng.below(8)].hill())
  percent_blocked = 20 + rng.below(35)
  var open = Set<Square>()
  for square in fold.open_ground() {
    if fold.hill.ewes.has(square) or rng.below(100) >= percent_blocked { open.add(square) }
  }

  expect names(squares_to_fill(fold.hill, open)) == names(textbook_cut(fold.hill, open))
}
