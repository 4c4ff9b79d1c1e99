import ./square { Square }

// The square that has a name such as "C4".
pub fn at(name: Str) -> Square {
  row = name[1..].to_int() else panic("{name} isn't the name of a square")
  Square { x: Int(name[0] - 'A'), y: row - 1 }
}

pub fn names(squares: [Square]) -> Text { squares.map(square => square.name()).join(" ") }
