import random
import ./helpers { at, names, rocky_hill }
import ./wall { Wall }

fn verdict_on(map: Str) -> Verdict { inspect(Fold(Hill.read(map))).verdict }

test "the score is the grass that the flock can reach, and not a pocket that's shut off" {
  map = """
    # # # # # # #
    # E * . # * #
    # S * : # * #
    # # # # # # #
    """

  expect verdict_on(map) == :sound(2 + 3 + 1 + 3 + 2)
}

test "grass beyond a squeeze inside the fold counts" {
  map = """
    # # # # # #
    # E S # # #
    # # # * * #
    # # # # # #
    """

  expect verdict_on(map) == :sound(2 + 3 + 3)
}

test "a wall closes a fold, and the grass under it doesn't count" {
  var fold = Fold(Hill.read("# # # # #\n# E * * .\n# S * * .\n# # # # #"))
  expect inspect(fold).score() is none
  expect fold.lay(Wall { section: :stub, at: at("D2"), turns: 1 })
  expect inspect(fold).score() == 2 + 3 + 3
}

test "a bog that's only a squeeze away spoils the fold" {
  map = """
    # # # # #
    # E S # #
    # # # ~ #
    # # # # #
    """

  expect verdict_on(map) == :boggy([at("B2"), at("C2"), at("D3")])
}

test "a bog that's walled off is outside the fold" {
  expect verdict_on("# # # # # #\n# E S # ~ #\n# # # # # #") == :sound(2)
}

test "every ewe needs water, though they needn't share a spring" {
  expect verdict_on("# # # # # # #\n# E S # E * #\n# # # # # # #") == :dry([at("E2")])
  expect verdict_on("# # # # # # #\n# E S # E S #\n# # # # # # #") == :sound(4)
}

test "one ewe left outside is a leak" {
  :leaky(leaks) = verdict_on("# # # # # # #\n# E S # E . .\n# # # # # # #") else panic("it leaks")
  expect leaks.map(leak => names(leak.route)) == ["E2 F2 G2"]
}

// Spreads the flock over the grid until it stops growing, with none of the code that's under test.
fn roamed(hill: Hill, starts: [Square]) -> List<Square> {
  free = hill.ground.keys().filter(square => hill.ground[square] != :cliff)
  var found: List<Square> = starts
  loop {
    grown = free.filter(a => found.any(b => (a.x - b.x).abs() <= 1 and (a.y - b.y).abs() <= 1))
    if grown.size == found.size { return found }
    found = grown
  }
}

test "the verdict agrees with a plain model" {
  // Most of the edge is rock, or hardly any of these folds would be closed.
  edge: u64 = 0b1111111_1000001_1000001_1000001_1000001_1111111
  var rng = random.new(each(0..200))
  hill = rocky_hill(rng.next() | (edge & (rng.next() | rng.next() | rng.next())))
  reach = roamed(hill, hill.ewes)
  verdict = inspect(Fold(hill)).verdict
  if reach.any(square => square.x is 0 | 6 or square.y is 0 | 5) {
    expect verdict is :leaky(_)
  } else if reach.has(at("F2")) {
    expect verdict is :boggy(_)
  } else {
    grass = reach.filter(square => square != at("D3"))
    score =
      grass.sum(square => if hill.ewes.has(square) { 2 } else { (square.x + square.y) % 3 + 1 })
    expect verdict == :sound(score)
  }
}
