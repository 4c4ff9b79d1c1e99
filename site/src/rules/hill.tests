const map = """
  # o ~ .
  . E * .
  . : S .
  """

test "a map is read a row at a time" {
  hill = Hill.read(map)
  expect (hill.width, hill.height) == (4, 3)
  expect hill.ewes == [Square { x: 1, y: 1 }]
  expect hill.ground.values() == [
    :cliff, :boulder, :bog, :thin,
    :thin, :fair, :lush, :thin,
    :thin, :fair, :spring, :thin,
  ]
}

test "only grass is worth anything, and lush grass is worth most" {
  hill = Hill.read(map)
  expect hill.ground.keys().map(square => hill.worth(square))
    == [0, 0, 0, 1, 1, 2, 3, 1, 1, 2, 0, 1]
}

test "the edge is the outermost ring of squares" {
  hill = Hill.read(map)
  inner = hill.ground.keys().filter(square => not hill.is_edge(square))
  expect inner.map(square => square.name()) == ["B2", "C2"]
}

test "a map that can't be played is refused" {
  expect Hill.read(". . .\n. E") fails :ragged
  expect Hill.read(". ? .") fails :unknown_mark("?")
  expect Hill.read("") fails :no_ewes
  expect Hill.read(". . .\n. . E\n. . .") fails :ewe_on_edge
}
