// When a fold has no leak to run through, the dog runs a lap inside its walls.
import ./routes { explore }
import ./square { Square }

const clockwise: List<(Int, Int)> = [
  (0, -1), (1, -1), (1, 0), (1, 1), (0, 1), (-1, 1), (-1, 0), (-1, -1),
]

const east = 2

// One lap for each separate pen that these squares make up.
pub fn laps_of(reach: [Square]) -> List<List<Square>> {
  inside = Set.of(reach)
  var laps = List<List<Square>>(), done = List<Square>()
  for square in reach.sorted_by(it => (it.y, it.x)) {
    if done.has(square) { continue }
    laps.push(lap_from(square, inside))
    done.extend(explore(inside, [square]).keys())
  }

  laps
}

// The dog keeps the wall on his left. `start` is a pen's top left square, so that wall is above
// him.
fn lap_from(start: Square, inside: Set<Square>) -> List<Square> {
  var lap: List<Square> = [start]
  var step = step_from(start, east, inside) else return lap
  first_step = step
  loop {
    lap.push(step.to)
    step = step_from(step.to, step.heading, inside) else panic("he can always go back")
    if step == first_step { return lap }
  }
}

data Step { to: Square, heading: Int }

// He looks to his left, and then turns right until there's a way on.
fn step_from(square: Square, heading: Int, inside: Set<Square>) -> Step? {
  for turn in -2..6 {
    next_heading = (heading + turn).floor_mod(8)
    (right, down) = clockwise[next_heading]
    to = square.shifted(right, down)
    if inside.has(to) { return Step { to, heading: next_heading } }
  }

  none
}
