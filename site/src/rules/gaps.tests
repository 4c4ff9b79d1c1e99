import random
import ./fold { Fold }
import ./helpers { names, rocky_hill }
import ./routes { explore }

fn gaps_in(map: Str) -> List<Text> {
  hill = Hill.read(map)
  find_gaps(hill, Fold(hill).open_ground()).map(gap => names(gap))
}

test "a closed fold has no gaps" { expect gaps_in("# # #\n# E #\n# # #").is_empty() }

test "each hole in the wall is one gap, however wide it is" {
  map = """
    . . . . . . . . .
    . # # . # # # # .
    . # . . . . . # .
    . # . E . E . . .
    . # . . . . . . .
    . # . . . . . # .
    . # # # # # # # .
    . . . . . . . . .
    """

  expect gaps_in(map) == ["D2", "H4 H5"]
}

test "the holes on either side of a boulder are two gaps, though their corners touch" {
  map = """
    . # # # # #
    . . . . . #
    . o . . . #
    . . . E . #
    # . . . . #
    # # # # # #
    """

  expect gaps_in(map) == ["B2", "A3 A4"]
}

test "a missing corner is a gap" {
  map = """
    . . . . . .
    . . # # # .
    . # . E # .
    . # . . # .
    . # # # # .
    """

  expect gaps_in(map) == ["B2"]
}

test "a neck inside the fold isn't taken for the gap beyond it" {
  map = """
    # # # # # # # . .
    # . . # . . # . .
    # E . . . . . . .
    # . . # . . # . .
    # # # # # # # . .
    """

  expect gaps_in(map) == ["G3"]
}

fn way_out(hill: Hill, open: Set<Square>) -> List<Square>? {
  explore(open, hill.ewes).values().first_where(route => route.any(square => hill.is_edge(square)))
}

fn without(open: Set<Square>, filled: [Square]) -> Set<Square> {
  var rest = copy open
  for square in filled { _ = rest.swap_remove(square) }
  rest
}

// Some square of any way out has to be filled, so this tries each in turn.
fn can_be_closed(hill: Hill, open: Set<Square>, squares: Int) -> Bool {
  route = way_out(hill, open) else return true
  squares > 0 and route[1..].any(square => {
    not hill.ewes.has(square) and can_be_closed(hill, without(open, [square]), squares - 1)
  })
}

test "filling the gaps closes the fold, and no fewer squares would" {
  var rng = random.new(each(0..150))
  hill = rocky_hill(rng.next() | (rng.next() & rng.next()))
  open = Fold(hill).open_ground()
  filled = find_gaps(hill, open).flat_map(gap => gap)
  expect way_out(hill, without(open, filled)) is none
  expect filled.is_empty() or not can_be_closed(hill, open, filled.size - 1)
}
