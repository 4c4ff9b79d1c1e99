// A hillside before any wall is built, and the sections of wall that come with it.
import json { Json }
import ./square { Square, touches }
import ./wall { Section }

pub table Ground | label: Str   | worth: Int {
  thin           | "thin grass" | 1
  fair           | "fair grass" | 2
  lush           | "lush grass" | 3
  spring         | "a spring"   | 0
  bog            | "bog"        | 0
  cliff          | "a cliff"    | 0
  boulder        | "a boulder"  | 0
}

pub Ground is Json

pub fn Ground.is_grass(self) -> Bool { self is :thin | :fair | :lush }

// Rock is the only ground that stops a ewe. She'll happily walk into a bog.
pub fn Ground.is_rock(self) -> Bool { self is :cliff | :boulder }

pub type Hill {
  pub readonly width: Int,
  pub readonly height: Int,
  pub readonly ground: Map<Square, Ground>,
  pub readonly ewes: List<Square>,
  pub readonly sections: List<Section>,
}
  // The map is a rectangle with no holes in it, so the only way off it is over its rim.
  claim every square: Square {
    @ground.has(square) == (0 <= square.x < @width and 0 <= square.y < @height)
  }
  // The flock stands on grass. A ewe on rock could never get out.
  claim every ewe in @ewes { @ground.get(ewe) is some(:thin | :fair | :lush) }

// A ewe who gets to one of these squares walks off the map.
pub fn Hill.is_edge(self, square: Square) -> Bool {
  claim if @ground.has(square) {
    result == any beyond: Square { touches(square, beyond) and not @ground.has(beyond) }
  } by {
    prove touches(square, Square { x: square.x - 1, y: square.y - 1 })
    prove touches(square, Square { x: square.x + 1, y: square.y + 1 })
  }

  square.x == 0 or square.y == 0 or square.x == @width - 1 or square.y == @height - 1
}

pub fn Hill.is_made_of(self, square: Square, ground: Ground) -> Bool {
  @ground.get(square) == ground
}

pub fn Hill.can_bear_wall(self, square: Square) -> Bool {
  claim result == (@ground.get(square) is some(:thin | :fair | :lush) and not @ewes.has(square))

  @ground.get(square) is some(ground) and ground.is_grass() and not @ewes.has(square)
}

pub fn Hill.worth(self, square: Square) -> Int {
  claim result == match @ground.get(square) {
    some(:thin) => 1
    some(:fair) => 2
    some(:lush) => 3
    else => 0
  }

  @ground.get(square)?.worth else 0
}

pub fn Hill.count_of(self, ground: Ground, squares: [Square]) -> Int {
  claim result == squares.count(square => @ground.get(square) == ground)

  squares.count(square => @is_made_of(square, ground))
}

pub fn Hill.worth_of(self, squares: [Square]) -> Int {
  claim result == squares.sum(square => @worth(square))
  claim result
    == 3 * @count_of(:lush, squares) + 2 * @count_of(:fair, squares) + @count_of(:thin, squares)

  squares.sum(square => @worth(square))
}

// Any of the squares that are off the map are passed over.
pub fn Hill.painted(self, squares: [Square], paint: Ground) -> Hill {
  var ground = copy @ground
  for square in squares {
    if ground.has(square) { ground[square] = paint }
  }

  Hill { ..self, ground, ewes: @ewes.filter(ewe => paint.is_grass() or not squares.has(ewe)) }
}

pub fn Hill.with_ewes(self, ewes: [Square]) -> Hill {
  proved require every ewe in ewes { @ground.get(ewe) is some(:thin | :fair | :lush) }

  Hill { ..self, ewes }
}

pub fn Hill.with_sections(self, sections: [Section]) -> Hill { Hill { ..self, sections } }

spec fn are_rows_of(hill: Hill, rows: [List<Ground>]) -> Bool {
  rows.size == hill.height
    and (every row in rows { row.size == hill.width })
    and every square, kind in hill.ground { rows[square.y][square.x] == kind }
}

pub fn Hill.rows(self) -> List<List<Ground>> {
  claim are_rows_of(self, result)

  List.filled_by(@height, y => List.filled_by(@width, x => @ground[Square { x, y }]))
}

// This is none unless the rows are all of one length, and the ewes are on grass.
pub fn Hill.from_rows(rows: [List<Ground>], ewes: [Square], sections: [Section]) -> Hill? {
  claim if result is some(hill) {
    hill.ewes == ewes and hill.sections == sections and are_rows_of(hill, rows)
  }

  claim every hill: Hill {
    if hill.height > 0
        and are_rows_of(hill, rows)
        and hill.ewes == ewes
        and hill.sections == sections {
      result == hill
    }
  }

  width = (try rows.first()).size
  var ground = Map<Square, Ground>()
  for y, row in rows {
    invariant every square: Square {
      ground.has(square) == (0 <= square.x < width and 0 <= square.y < y)
    }

    invariant every square, kind in ground { rows[square.y][square.x] == kind }

    if row.size != width { return none }
    for x, kind in row {
      invariant every square: Square {
        ground.has(square)
          == (0 <= square.x < width and 0 <= square.y < y or 0 <= square.x < x and square.y == y)
      }

      ground[Square { x, y }] = kind
    }
  }

  if not ewes.all(ewe => ground.get(ewe)?.is_grass() == true) { return none }
  Hill { width, height: rows.size, ground, ewes, sections }
}

pub type BadMap = ragged | unknown_mark(Text) | no_ewes | ewe_on_edge

const ewe_mark = "E"

table ground_marked(mark: Str) -> Ground? {
  "."        => :thin
  ":" or "E" => :fair
  "*"        => :lush
  "S"        => :spring
  "~"        => :bog
  "#"        => :cliff
  "o"        => :boulder
  else       => none
}

// Reads a map that has a line for each row, with spaces between its marks.
pub fn Hill.read(map: Str, sections: [Section] = Section.all) -> Hill {
  claim if succeeds { result.ewes.size > 0 and result.sections == sections }

  rows = map.lines().map(line => line.words().list())
  width = rows.first()?.size else 0
  var ground = Map<Square, Ground>(), ewes = List<Square>()
  for y, marks in rows {
    if marks.size != width { fail BadMap.ragged }
    for x, mark in marks {
      invariant every square: Square {
        ground.has(square)
          == (0 <= square.x < width and 0 <= square.y < y or 0 <= square.x < x and square.y == y)
      }

      ground[Square { x, y }] = ground_marked(mark) else fail BadMap.unknown_mark(mark)
      if mark == ewe_mark { ewes.push(Square { x, y }) }
    }
  }

  if ewes.is_empty() { fail BadMap.no_ewes }
  hill = Hill { width, height: rows.size, ground, ewes, sections }
  if hill.ewes.any(ewe => hill.is_edge(ewe)) { fail BadMap.ewe_on_edge }
  hill
}
