import random
import ./fold { Fold }
import ./gaps { squares_to_fill }
import ./helpers { at, names, rocky_hill }

const two_holes = """
  . . . . . . .
  . . # # # # .
  . # . . . # .
  . # . E . . .
  . # # # # # .
  . . . . . . .
  """

test "a hole and a diagonal squeeze each get a route" {
  hill = Hill.read(two_holes)
  open = Fold(hill).open_ground()
  leaks = find_leaks(hill, open, squares_to_fill(hill, open))
  expect leaks.map(leak => names(leak.route)) == ["D4 C3 B2 B1", "D4 E4 F4 G4"]
  expect leaks[0].squeeze(open) == (at("C3"), at("B2"))
  expect leaks[1].squeeze(open) is none
}

test "a wrong suggestion is dropped, and a missed leak is still found" {
  hill = Hill.read(two_holes)
  leaks = find_leaks(hill, Fold(hill).open_ground(), [at("B2"), at("A6")])
  expect not leaks.any(leak => leak.gap.has(at("A6")))
  expect leaks.any(leak => leak.route.has(at("F4")))
}

test "a suggestion that no wall could stand on is dropped, and the last grass is marked instead" {
  hill = Hill.read("# # # # # #\n# E . . S ~\n# # # # # #")
  leaks = find_leaks(hill, Fold(hill).open_ground(), [at(each("B2", "E2", "F2"))])
  expect leaks.map(leak => (names(leak.gap), names(leak.route))) == [("D2", "B2 C2 D2 E2 F2")]
}

test "a way out that's all bog and water can't be mended, but is still shown" {
  hill = Hill.read("# # # # #\n. . E S ~\n# # # # #")
  open = Fold(hill).open_ground()
  leaks = find_leaks(hill, open, squares_to_fill(hill, open))
  expect leaks.map(leak => names(leak.route)).sorted() == ["C2 B2 A2", "C2 D2 E2"]
  expect leaks.map(leak => names(leak.gap)).sorted() == ["A2", "E2"]
}

test "on a hill that can't be closed, no square is marked in vain and each route has one gap" {
  map = """
    # # # # #
    ~ E . . .
    # # # ~ #
    # # # ~ #
    """

  hill = Hill.read(map)
  open = Fold(hill).open_ground()
  leaks = find_leaks(hill, open, squares_to_fill(hill, open))
  expect leaks.map(leak => (names(leak.gap), names(leak.route)))
    == [("A2", "B2 A2"), ("C2", "B2 C2 D2 E2")]
}

test "each gap gets one route, which goes through no other gap" {
  var rng = random.new(each(0..150))
  rocks = rng.next() | (rng.next() & rng.next())

  // The bog is kept off the edge, so that each of these folds could be closed.
  inland: u64 = 0b0111110_0111110_0111110_0111110_0000000
  hill = rocky_hill(rocks, wet: each(0, inland & rng.next()))
  open = Fold(hill).open_ground()
  suggested = squares_to_fill(hill, open)
  gaps = runs_of(suggested)
  leaks = find_leaks(hill, open, suggested)
  expect leaks.map(leak => leak.gap) == gaps
  for leak in leaks {
    expect gaps.filter(gap => leak.route.any(square => gap.has(square))) == [leak.gap]
  }
}
