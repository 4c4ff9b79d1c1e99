import ./helpers { at, names }

const map = """
  . . . . .
  . E . ~ .
  . S # o .
  . . . . .
  """

fn stub(name: Str) -> Wall { Wall { section: :stub, at: at(name) } }

test "a wall is refused anywhere but on free grass, and the reason is given" {
  var fold = Fold(Hill.read(map))
  expect fold.lay(Wall { section: :rod, at: at("B4") })
  expect fold.obstacle_to(stub("E1")) == some(:off_the_map)
  expect fold.obstacle_to(stub("A2")) == some(:ewe)
  expect fold.obstacle_to(stub("C2")) == some(:ground(:bog))
  expect fold.obstacle_to(stub("A3")) == some(:ground(:spring))
  expect fold.obstacle_to(stub("C3")) == some(:ground(:cliff))
  expect fold.obstacle_to(stub("D3")) == some(:ground(:boulder))
  expect fold.obstacle_to(stub("C4")) == some(:wall(:rod))
  expect not fold.lay(stub("C4")) and fold.walls.size == 1
}

test "laying a section again moves it, even onto its own old squares" {
  var fold = Fold(Hill.read(map))
  expect fold.lay(stub("A1")) and fold.lay(stub("B1"))
  expect fold.walls == [stub("B1")]
  expect fold.wall_on(at("A1")) is none and fold.wall_on(at("C1")) == stub("B1")
  fold.remove(:stub)
  expect fold.wall_of(:stub) is none
}

test "rock and walls stop an animal, but bog and water don't" {
  var fold = Fold(Hill.read(map))
  expect fold.lay(stub("A1"))
  open = fold.open_ground()
  expect names(fold.hill.ground.keys().filter(square => not open.has(square))) == "A1 B1 C3 D3"
}
