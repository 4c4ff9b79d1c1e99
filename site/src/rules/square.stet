import json { Json }

// A place on the grid. Columns run to the right and rows run down, both from 0.
pub data Square { x: Int, y: Int }
pub Square is Json

// Whether an animal can get from one square to the other in a step. A corner is enough.
pub spec fn touches(a: Square, b: Square) -> Bool {
  a != b and -1 <= a.x - b.x <= 1 and -1 <= a.y - b.y <= 1
}

pub spec fn has_no_repeats(squares: [Square]) -> Bool {
  every later in 0..squares.size {
    every earlier in 0..later { squares[earlier] != squares[later] }
  }
}

pub fn Square.shifted(self, right: Int, down: Int) -> Square {
  Square { x: @x + right, y: @y + down }
}

// Where this square ends up after a quarter turn clockwise about `pivot`.
pub fn Square.turned(self, pivot: Square) -> Square { pivot.shifted(pivot.y - @y, @x - pivot.x) }

// Where this square ends up when left and right are swapped about `pivot`.
pub fn Square.flipped(self, pivot: Square) -> Square { pivot.shifted(pivot.x - @x, @y - pivot.y) }

// The straight steps come first, so that a search prefers them to a zigzag.
pub fn Square.neighbors(self) -> List<Square> {
  claim every other: Square { result.has(other) == touches(self, other) }

  [
    @shifted(0, -1), @shifted(1, 0), @shifted(0, 1), @shifted(-1, 0),
    @shifted(1, -1), @shifted(1, 1), @shifted(-1, 1), @shifted(-1, -1),
  ]
}

pub fn column_name(x: Int) -> Text { "{Char(u8('A') + u8(x))}" }

// A square's name is as on a map, such as "C4". One that's off the map may have none, and panic.
pub fn Square.name(self) -> Text { "{column_name(@x)}{@y + 1}" }

expect Square { x: 0, y: 0 }.name() == "A1"
expect Square { x: 2, y: 11 }.name() == "C12"
