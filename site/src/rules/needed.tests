import ./fold { Fold }
import ./helpers { at, names }

fn needed_of(map: Str, marked: Str) -> Text {
  hill = Hill.read(map)
  names(only_needed(hill, Fold(hill).open_ground(), marked.words().list().map(name => at(name))))
}

test "a square is spared if it's behind another, or only shuts off a dead end" {
  map = """
    # # # # # # #
    # . . E . . .
    # # # # # # #
    """

  expect needed_of(map, "C2 E2 F2 G2") == "E2"
}

test "every square across a hole is kept, even on the edge" {
  map = """
    # # # #
    # E . .
    # . . .
    # # # #
    """

  expect needed_of(map, "D2 D3") == "D2 D3"
}

test "a closed fold needs none" { expect needed_of("# # # #\n# E . #\n# # # #", "C2") == "" }
