// Dry stone walls.
import ./geometry { cell, patch, scatter }
import ../rules/square { Square }
import ../rules/wall { Section, Wall }

// Each section is of a slightly different stone, so that it can be told from its neighbors.
table hue_of(section: Section) -> (Int, Int) {
  :stub or :dogleg or :thorn  => (40, 42)
  :rod or :anvil or :stair    => (16, 38)
  :elbow or :trough or :swan  => (50, 12)
  :crook or :adder or :corner => (30, 46)
}

pub view Stonework(wall: Wall) {
  live squares = wall.squares()

  <g class="stonework">
    <path class="wall-shadow" transform="translate(2 3)" d={patch(@squares, inset: 5)}/>
    <path class="joints" d={patch(@squares, inset: 5)}/>
    for index, stone in stones_of(wall) key index {
      <rect
        x={stone.left}
        y={stone.top}
        width={stone.width}
        height={stone.height}
        rx="4"
        fill="hsl({hue_of(wall.section).0} {hue_of(wall.section).1}% {stone.lightness}%)"
      />
    }
  </g>
}

data Stone { left: Int, top: Int, width: Int, height: Int, lightness: Int }

// Each square has three courses of two stones. Their sizes go by the section and not by where it
// stands, so they don't flicker as it's moved.
fn stones_of(wall: Wall) -> List<Stone> {
  squares = wall.squares()
  var stones = List<Stone>()
  for index, square in squares {
    seed = Square { x: Int(wall.section), y: index }
    left = square.x * cell + if squares.has(square.shifted(-1, 0)) { 0 } else { 3 }
    right = (square.x + 1) * cell - if squares.has(square.shifted(1, 0)) { 1 } else { 3 }
    for course in 0..3 {
      top = square.y * cell + 2 + course * 12
      joint = square.x * cell + [12, 22][(course + index) % 2] + scatter(seed, course, 7)
      for (from, to) in [(left, joint), (joint + 1, right)] {
        lightness = 66 + scatter(seed, stones.size, 20)
        stones.push(Stone { left: from, top, width: to - from, height: 11, lightness })
      }
    }
  }

  stones
}

// A section by itself, in the middle of a picture that has room for the longest.
pub view SectionPicture(wall: Wall) {
  <svg viewBox={frame_around(wall.squares())} aria-hidden="true"><Stonework wall={wall}/></svg>
}

fn frame_around(squares: [Square]) -> Text {
  side = 4 * cell + 8
  x = halfway(squares.map(square => square.x))
  y = halfway(squares.map(square => square.y))
  "{x - side / 2} {y - side / 2} {side} {side}"
}

fn halfway(places: [Int]) -> Int {
  sorted = places.sorted()
  (sorted[0] + sorted[sorted.size - 1] + 1) * cell / 2
}
