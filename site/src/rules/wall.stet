// The shepherd's dozen sections of wall, and where one lies once it's turned, flipped and moved.
import json { Json }
import ./square { Square }

// In a sketch, a slash starts a new row, and @ is the stone that the section is held by.
pub table Section | label: Str | sketch: Str {
  stub            | "Stub"     | "@#"
  rod             | "Rod"      | "#@#"
  elbow           | "Elbow"    | "#./@#"
  crook           | "Crook"    | "#../#@#"
  dogleg          | "Dogleg"   | "#@./.##"
  anvil           | "Anvil"    | "#@#/.#."
  trough          | "Trough"   | "#.#/#@#"
  adder           | "Adder"    | "##../.@##"
  thorn           | "Thorn"    | ".#../#@##"
  corner          | "Corner"   | "#../#../@##"
  stair           | "Stair"    | "#../#@./.##"
  swan            | "Swan"     | "##./.@./.##"
}

// Each stone's place, measured from the one that the section is held by.
fn Section.stones(self) -> List<Square> {
  var stones = List<Square>(), handle = Square { x: 0, y: 0 }
  for y, row in @sketch.split('/').list() {
    for x, mark in row.bytes {
      if mark == '@' { handle = Square { x, y } }
      if mark != '.' { stones.push(Square { x, y }) }
    }
  }

  stones.map(stone => stone.shifted(-handle.x, -handle.y))
}

pub type Turns = Int where 0 <= it < 4

// A section is flipped first, then given its quarter turns clockwise, and then moved to `at`.
pub data Wall { section: Section, at: Square, turns: Turns = 0, is_flipped: Bool = false }
pub Wall is Json

fn Wall.place_of(self, stone: Square) -> Square {
  (x, y) = (if @is_flipped { -stone.x } else { stone.x }, stone.y)
  match @turns {
    0 => @at.shifted(x, y)
    1 => @at.shifted(-y, x)
    2 => @at.shifted(-x, -y)
    else => @at.shifted(y, -x)
  }
}

pub fn Wall.squares(self) -> List<Square> { @section.stones().map(stone => @place_of(stone)) }

pub fn Wall.shifted(self, right: Int, down: Int) -> Wall {
  Wall { ..self, at: @at.shifted(right, down) }
}

// Gives the wall a quarter turn clockwise, about `pivot`.
pub fn Wall.turned(self, pivot: Square) -> Wall {
  Wall { ..self, at: @at.turned(pivot), turns: (@turns + 1) % 4 }
}

// Swaps the wall's left and right as they're seen, whichever way it has been turned.
pub fn Wall.flipped(self, pivot: Square) -> Wall {
  Wall { ..self, at: @at.flipped(pivot), turns: (4 - @turns) % 4, is_flipped: not @is_flipped }
}

// Every stone goes just where the turn or the flip takes it, so a section never changes its shape.
pub proof fn moves_in_one_piece(wall: Wall, stone: Square, pivot: Square) {
  claim wall.turned(pivot).place_of(stone) == wall.place_of(stone).turned(pivot)
  claim wall.flipped(pivot).place_of(stone) == wall.place_of(stone).flipped(pivot)
}
