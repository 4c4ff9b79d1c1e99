// When a fold has no leak to run through, the dog runs a lap inside its walls.
import ./routes { explore }
import ./square { Square, touches }

const clockwise: List<(Int, Int)> = [
  (0, -1), (1, -1), (1, 0), (1, 1), (0, 1), (-1, 1), (-1, 0), (-1, -1),
]

const east = 2

pub spec fn is_walk_within(squares: [Square], route: [Square]) -> Bool {
  route.size > 0
    and (every square in route { squares.has(square) })
    and every step in 1..route.size { touches(route[step - 1], route[step]) }
}

// One lap for each separate pen that these squares make up.
pub fn laps_of(reach: [Square]) -> List<List<Square>> {
  claim every lap in result { is_walk_within(reach, lap) }
  claim result.is_empty() == reach.is_empty()

  inside = Set.of(reach)
  var laps = List<List<Square>>(), done = List<Square>()
  for index, square in reach.sorted_by(it => (it.y, it.x)) {
    invariant if laps.is_empty() { index == 0 and done.is_empty() } else { index > 0 }

    if done.has(square) { continue }
    laps.push(lap_from(square, inside))
    done.extend(explore(inside, [square]).keys())
  }

  laps
}

// The dog keeps the wall on his left. `start` is a pen's top left square, so that wall is above
// him.
fn lap_from(start: Square, inside: Set<Square>) -> List<Square> {
  proved require inside.has(start)
  claim is_walk_within(inside.keys(), result)

  var lap: List<Square> = [start]
  var step = step_from(start, east, inside) else return lap
  first_step = step
  loop {
    lap.push(step.to)
    step = step_from(step.to, step.heading, inside) else panic("he can always go back")
    if step == first_step { return lap }
  }
}

data Step { to: Square, heading: Int }

// He looks to his left, and then turns right until there's a way on.
fn step_from(square: Square, heading: Int, inside: Set<Square>) -> Step? {
  claim if result is some(step) { inside.has(step.to) and touches(square, step.to) }

  for turn in -2..6 {
    next_heading = (heading + turn).floor_mod(8)
    (right, down) = clockwise[next_heading]
    to = square.shifted(right, down)
    if inside.has(to) { return Step { to, heading: next_heading } }
  }

  none
}
