// Where things go in a drawing. A square is `cell` units wide, and the map has a margin round it.
import ../rules/hill { Hill }
import ../rules/square { Square }

pub const cell = 40
pub const margin = 24

pub data Point { x: F64, y: F64 }

pub fn middle(square: Square) -> Point {
  Point { x: F64(square.x * cell + cell / 2), y: F64(square.y * cell + cell / 2) }
}

// A transform that puts the origin in the middle of a square.
pub fn centered_on(square: Square) -> Text { "translate({middle(square).x} {middle(square).y})" }

pub fn full_width(hill: Hill) -> Int { hill.width * cell + 2 * margin }

pub fn full_height(hill: Hill) -> Int { hill.height * cell + 2 * margin }

pub fn view_box(hill: Hill) -> Text { "{-margin} {-margin} {full_width(hill)} {full_height(hill)}" }

// A number below `limit` that looks random, but is always the same for the same square and salt.
pub fn scatter(square: Square, salt: Int, limit: Int) -> Int {
  var bits = u32.wrap(square.x * 7919 + square.y * 104729 + salt * 1299709 + 17)
  bits = (bits ^ (bits >> 15)) *% 0x2c1b3c6d
  bits = (bits ^ (bits >> 12)) *% 0x297a2d39
  Int(bits >> 15) % limit
}

fn box(left: Int, top: Int, width: Int, height: Int) -> Text {
  "M{left} {top}h{width}v{height}h{-width}z"
}

// A path that fills these squares as one patch, set in by `inset` all round. Squares that only meet
// at a corner stay apart, so a squeeze can be seen. A stroke with round joins softens the outline.
pub fn patch(squares: [Square], inset: Int = 0) -> Text {
  side = cell - 2 * inset
  var path = ""
  for square in squares {
    (left, top) = (square.x * cell + inset, square.y * cell + inset)
    joins_right = squares.has(square.shifted(1, 0))
    joins_below = squares.has(square.shifted(0, 1))
    path.add(box(left, top, if joins_right { cell } else { side }, side))
    if joins_below { path.add(box(left, top, side, cell)) }
    if joins_right and joins_below and squares.has(square.shifted(1, 1)) {
      path.add(box(left, top, cell, cell))
    }
  }

  path
}

expect patch([Square { x: 0, y: 0 }, Square { x: 1, y: 0 }], inset: 5)
  == "M5 5h40v30h-40zM45 5h30v30h-30z"

// The square that a point is in, which may be off the map.
pub fn square_of(point: Point) -> Square { Square { x: line_of(point.x), y: line_of(point.y) } }

fn line_of(units: F64) -> Int {
  (units / F64(cell)).floor().to_int() else panic("it's in a drawing")
}

// A line that cuts no deeper than this into a corner misses that square, so a diagonal stays thin.
const graze = 2.0

// The squares of a hill that a straight line crosses.
pub fn squares_crossed(hill: Hill, from: Point, to: Point) -> List<Square> {
  (first, last) = (square_of(from), square_of(to))
  (right, down) = (to.x - from.x, to.y - from.y)

  // `reach` is how far a square extends toward the line, and `offset` how far its middle is from
  // it. Both are multiplied by the line's length.
  reach = (right.abs() + down.abs()) * F64(cell / 2) - min(right.abs(), down.abs()) * graze
  hill.ground.keys().filter(square => {
    offset = right * (middle(square).y - from.y) - down * (middle(square).x - from.x)
    min(first.x, last.x) <= square.x <= max(first.x, last.x)
      and min(first.y, last.y) <= square.y <= max(first.y, last.y)
      and (square == first or square == last or offset.abs() <= reach)
  })
}
