// The shepherd's dozen sections of wall, and where one lies once it's turned, flipped and moved.
import json { Json }
import ./square { Square }

// In a sketch, a slash starts a new row, and @ is the stone that the section is held by.
pub table Section | label: Str | sketch: Str {
  stub            | "Stub"     | "@#"
  rod             | "Rod"      | "#@#"
  elbow           | "Elbow"    | "#./@#"
  crook           | "Crook"    | "#../#@#"
  dogleg          | "Dogleg"   | "#@./.##"
  anvil           | "Anvil"    | "#@#/.#."
  trough          | "Trough"   | "#.#/#@#"
  adder           | "Adder"    | "##../.@##"
  thorn           | "Thorn"    | ".#../#@##"
  corner          | "Corner"   | "#../#../@##"
  stair           | "Stair"    | "#../#@./.##"
  swan            | "Swan"     | "##./.@./.##"
}

pub Section is Json

// Each stone's place, measured from the one that the section is held by.
fn Section.read_sketch(self) -> List<Square> {
  var stones = List<Square>(), handle = Square { x: 0, y: 0 }
  for y, row in @sketch.split('/').list() {
    for x, mark in row.bytes {
      if mark == '@' { handle = Square { x, y } }
      if mark != '.' { stones.push(Square { x, y }) }
    }
  }

  stones.map(stone => stone.shifted(-handle.x, -handle.y))
}

const stones_by_section: List<List<Square>> = Section.all.map(section => section.read_sketch())

pub type Turns = Int where 0 <= it < 4

// A section is flipped first, then given its quarter turns clockwise, and then moved to `at`.
pub data Wall { section: Section, at: Square, turns: Turns = 0, is_flipped: Bool = false }
pub Wall is Json

fn Wall.place_of(self, stone: Square) -> Square {
  (x, y) = (if @is_flipped { -stone.x } else { stone.x }, stone.y)
  match @turns {
    0 => @at.shifted(x, y)
    1 => @at.shifted(-y, x)
    2 => @at.shifted(-x, -y)
    else => @at.shifted(y, -x)
  }
}

// Some stone of the wall is on this square. This goes from the square back to the sketch.
pub spec fn covers(wall: Wall, square: Square) -> Bool {
  (right, down) = (square.x - wall.at.x, square.y - wall.at.y)
  (x, y) = match wall.turns {
    0 => (right, down)
    1 => (down, -right)
    2 => (-right, -down)
    else => (-down, right)
  }

  any stone in stones_by_section[Int(wall.section)] {
    stone.x == (if wall.is_flipped { -x } else { x }) and stone.y == y
  }
}

pub fn Wall.squares(self) -> List<Square> {
  claim result.has(@at)
  claim every square: Square { result.has(square) == covers(self, square) }

  stones_by_section[Int(@section)].map(stone => @place_of(stone))
}

// These say where each stone goes, so a section never changes its shape as it's moved.
pub fn Wall.shifted(self, right: Int, down: Int) -> Wall {
  claim result.section == @section and result.squares().size == @squares().size
  claim every stone, was in @squares() {
    result.squares()[stone].x == was.x + right and result.squares()[stone].y == was.y + down
  }

  Wall { ..self, at: @at.shifted(right, down) }
}

// Gives the wall a quarter turn clockwise, about `pivot`.
pub fn Wall.turned(self, pivot: Square) -> Wall {
  claim result.section == @section and result.squares().size == @squares().size

  // What was above the pivot is now to its right, and what was to its right is now below it.
  claim every stone, was in @squares() {
    result.squares()[stone].x - pivot.x == pivot.y - was.y
      and result.squares()[stone].y - pivot.y == was.x - pivot.x
  }

  Wall { ..self, at: @at.turned(pivot), turns: (@turns + 1) % 4 }
}

// Swaps the wall's left and right as they're seen, whichever way it has been turned.
pub fn Wall.flipped(self, pivot: Square) -> Wall {
  claim result.section == @section and result.squares().size == @squares().size
  claim every stone, was in @squares() {
    result.squares()[stone].x - pivot.x == pivot.x - was.x and result.squares()[stone].y == was.y
  }

  Wall { ..self, at: @at.flipped(pivot), turns: (4 - @turns) % 4, is_flipped: not @is_flipped }
}

// Every stone goes just where the turn or the flip takes it, so a section never changes its shape.
pub proof fn moves_in_one_piece(wall: Wall, stone: Square, pivot: Square) {
  claim wall.turned(pivot).place_of(stone) == wall.place_of(stone).turned(pivot)
  claim wall.flipped(pivot).place_of(stone) == wall.place_of(stone).flipped(pivot)
}
