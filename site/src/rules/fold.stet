// The walls that stand on a hill.
import ./hill { Ground, Hill }
import ./square { Square }
import ./wall { Section, Wall }

pub type Fold { pub readonly hill: Hill, pub readonly walls: List<Wall> }
  // Walls stand only on grass, and never on a ewe.
  claim every wall in @walls { stands_on_free_grass(@hill, wall) }
  claim every wall in @walls { @hill.ground.has(wall.at) }
  // No section is used twice, and no two walls share a square.
  claim every later in 0..@walls.size {
    every earlier in 0..later { are_apart(@walls[earlier], @walls[later]) }
  }

spec fn stands_on_free_grass(hill: Hill, wall: Wall) -> Bool {
  every square in wall.squares() { is_free_grass(hill, square) }
}

spec fn is_free_grass(hill: Hill, square: Square) -> Bool {
  hill.ground.get(square) is some(:thin | :fair | :lush) and not hill.ewes.has(square)
}

spec fn are_apart(a: Wall, b: Wall) -> Bool {
  a.section != b.section and every square in a.squares() { not b.squares().has(square) }
}

pub fn Fold.new(take hill: Hill) -> Fold { Fold { hill, walls: [] } }

pub spec fn uses_only_its_sections(fold: Fold) -> Bool {
  every wall in fold.walls { fold.hill.sections.has(wall.section) }
}

// Builds those of the walls that belong on this hill, and leaves out the rest.
pub fn fold_on(hill: Hill, walls: [Wall]) -> Fold {
  claim identical(result.hill, hill) and uses_only_its_sections(result)
  claim every wall in result.walls { walls.has(wall) }

  // Of walls that have stood together, on any hill, just those that can't stand on this one are
  // lost.
  claim every built: Fold {
    if built.walls == walls { result.walls == walls_that_suit(hill, walls) }
  }

  var fold = Fold(hill)
  for index, wall in walls {
    invariant every other in fold.walls { walls[..index].has(other) }
    invariant every built: Fold {
      if built.walls == walls { fold.walls == walls_that_suit(hill, walls[..index]) }
    }

    prove every built: Fold {
      if built.walls == walls {
        every other in fold.walls { are_apart(other, wall) }
      }
    }

    prove every built: Fold {
      if built.walls == walls {
        fold.walls.filter(other => other.section != wall.section) == fold.walls
          and has_room_for(fold, wall) == stands_on_free_grass(hill, wall)
      }
    }

    if hill.sections.has(wall.section) and hill.ground.has(wall.at) { _ = fold.lay(wall) }
  }

  fold
}

pub spec fn walls_that_suit(hill: Hill, walls: [Wall]) -> [Wall] {
  walls.filter(
    wall => hill.sections.has(wall.section)
      and hill.ground.has(wall.at)
      and stands_on_free_grass(hill, wall)
  )
}

pub fn Fold.wall_of(self, section: Section) -> Wall? {
  @walls.first_where(wall => wall.section == section)
}

pub fn Fold.wall_on(self, square: Square) -> Wall? {
  @walls.first_where(wall => wall.squares().has(square))
}

pub type Obstacle = off_the_map | ground(Ground) | ewe | wall(Section)

// What stops a stone of `section` from going on a square. A section is never in its own way.
pub fn Fold.obstacle_on(self, square: Square, section: Section) -> Obstacle? {
  claim (result is none) == is_free_for(self, square, section)

  ground = @hill.ground.get(square) else return :off_the_map
  if not ground.is_grass() { return :ground(ground) }
  if @hill.ewes.has(square) { return :ewe }
  other = try @walls.first_where(wall => wall.section != section and wall.squares().has(square))
  :wall(other.section)
}

pub fn Fold.obstacle_to(self, wall: Wall) -> Obstacle? {
  claim (result is none) == has_room_for(self, wall)

  squares = wall.squares()
  for index, square in squares {
    invariant every done in squares[..index] { is_free_for(self, done, wall.section) }

    if @obstacle_on(square, wall.section) is some(obstacle) { return obstacle }
  }

  none
}

spec fn is_free_for(fold: Fold, square: Square, section: Section) -> Bool {
  is_free_grass(fold.hill, square)
    and every wall in fold.walls { wall.section == section or not wall.squares().has(square) }
}

// A wall could stand on this square, as the fold is now.
pub spec fn has_room_on(fold: Fold, square: Square) -> Bool {
  is_free_grass(fold.hill, square) and every wall in fold.walls { not wall.squares().has(square) }
}

pub spec fn has_room_for(fold: Fold, wall: Wall) -> Bool {
  stands_on_free_grass(fold.hill, wall)
    and every other in fold.walls { other.section == wall.section or are_apart(other, wall) }
}

// Builds a wall, moving its section if that already stands somewhere. It's false if there's no
// room.
pub fn Fold.lay(edit self, wall: Wall) -> Bool {
  claim result == has_room_for(old self, wall)
  claim if not result { identical(self, old self) }
  claim if result {
    @walls == (old @walls).filter(other => other.section != wall.section) + [wall]
  }

  claim identical(@hill, old @hill)

  if @obstacle_to(wall) is not none { return false }
  @remove(wall.section)
  @walls.push(wall)
  true
}

pub fn Fold.remove(edit self, section: Section) {
  claim @walls == (old @walls).filter(wall => wall.section != section)
  claim identical(@hill, old @hill)

  @walls.retain(wall => wall.section != section)
}

// The squares that an animal can stand on.
pub fn Fold.open_ground(self) -> Set<Square> {
  claim every square: Square { result.has(square) == is_open(self, square) }

  var open = Set<Square>()
  for square, ground in @hill.ground {
    if not ground.is_rock() and @wall_on(square) is none { open.add(square) }
  }

  open
}

pub spec fn is_open(fold: Fold, square: Square) -> Bool {
  fold.hill.ground.get(square) is some(:thin | :fair | :lush | :spring | :bog)
    and every wall in fold.walls { not wall.squares().has(square) }
}
