import random
import ./fold { Fold }
import ./helpers { names, rocky_hill }
import ./routes { explore }

fn gaps_in(map: Str) -> List<Text> {
  hill = Hill.read(map)
  runs_of(squares_to_fill(hill, Fold(hill).open_ground())).map(gap => names(gap))
}

test "a closed fold has no gaps" { expect gaps_in("# # #\n# E #\n# # #").is_empty() }

test "each hole in the wall is one gap, however wide it is" {
  map = """
    . . . . . . . . .
    . # # . # # # # .
    . # . . . . . # .
    . # . E . E . . .
    . # . . . . . . .
    . # . . . . . # .
    . # # # # # # # .
    . . . . . . . . .
    """

  expect gaps_in(map) == ["D2", "H4 H5"]
}

test "the holes on either side of a boulder are two gaps, though their corners touch" {
  map = """
    . # # # # #
    . . . . . #
    . o . . . #
    . . . E . #
    # . . . . #
    # # # # # #
    """

  expect gaps_in(map) == ["B2", "A3 A4"]
}

test "a missing corner is a gap" {
  map = """
    . . . . . .
    . . # # # .
    . # . E # .
    . # . . # .
    . # # # # .
    """

  expect gaps_in(map) == ["B2"]
}

test "a neck inside the fold isn't taken for the gap beyond it" {
  map = """
    # # # # # # # . .
    # . . # . . # . .
    # E . . . . . . .
    # . . # . . # . .
    # # # # # # # . .
    """

  expect gaps_in(map) == ["G3"]
}

test "bog on the edge is no place for a gap, which is on the grass before it" {
  expect gaps_in("# # # # #\n# # # . ~\n# E . . ~\n# # # # #") == ["C3"]
}

fn way_out(hill: Hill, open: Set<Square>) -> List<Square>? {
  explore(open, hill.ewes).values().first_where(route => route.any(square => hill.is_edge(square)))
}

fn without(open: Set<Square>, filled: [Square]) -> Set<Square> {
  var rest = copy open
  for square in filled { _ = rest.swap_remove(square) }
  rest
}

// Every way to close the fold with at most this many squares of grass. Some square of any way out
// has to be filled, so this tries each in turn.
fn ways_to_close(hill: Hill, open: Set<Square>, squares: Int) -> List<List<Square>> {
  route = way_out(hill, open) else return [[]]
  if squares == 0 { return [] }
  route
    .filter(square => hill.ground[square] is :thin | :fair | :lush and not hill.ewes.has(square))
    .flat_map(square => {
      ways_to_close(hill, without(open, [square]), squares - 1).map(rest => rest + [square])
    })
}

fn reach_after(hill: Hill, open: Set<Square>, filled: [Square]) -> List<Square> {
  explore(without(open, filled), hill.ewes).keys()
}

test "the gaps are the fewest squares of grass that close the fold, and the farthest of those" {
  var rng = random.new(each(0..150))
  rocks = rng.next() | (rng.next() & rng.next())
  hill = rocky_hill(rocks, wet: each(0, rng.next() & rng.next()))
  open = Fold(hill).open_ground()
  filled = squares_to_fill(hill, open)
  grass = open.keys().filter(square => hill.worth(square) > 0 and not hill.ewes.has(square))
  if way_out(hill, without(open, grass)) is not none {
    // No walls could close this one, so there's nothing to suggest.
    expect filled.is_empty()
    return
  }

  expect filled.all(square => grass.has(square))
  expect way_out(hill, without(open, filled)) is none
  reach = reach_after(hill, open, filled)
  for other in ways_to_close(hill, open, filled.size) {
    expect other.size == filled.size
    expect reach_after(hill, open, other).all(square => reach.has(square))
  }
}
