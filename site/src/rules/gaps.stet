// Works out where a fold's gaps are: the fewest squares that a wall could stand on to close it.
//
// That's a minimum cut. Trails are laid from outside the map to the ewes, no two through the same
// square of grass, until no more will fit. The squares where the last search is held up are the
// gaps. Bog and springs can't be filled, so a trail crosses them in one stride and never stops
// there.
import ./hill { Hill }
import ./routes { explore }
import ./square { Square, has_no_repeats }

// Each square has a way in and a way out, with room for one trail between them.
type Side = way_in | way_out
data Door { square: Square, side: Side }

// Every trail begins here, which stands for all the world beyond the edge.
const outside = Door { square: Square { x: -1, y: -1 }, side: :way_out }

// The grass that's one stride from the outside, and from each open square of grass.
fn strides_on(hill: Hill, open: Set<Square>) -> Map<Square, List<Square>> {
  grass = Set.of(open.keys().filter(square => hill.ground[square].is_grass()))
  wet = Set.of(open.keys().filter(square => not grass.has(square)))
  Map.of([outside.square] + grass.keys(), from => {
    near = if from == outside.square {
      open.keys().filter(square => hill.is_edge(square))
    } else {
      from.neighbors()
    }

    across = explore(wet, near).keys().flat_map(square => square.neighbors())
    (from, Set.of((near + across).filter(square => grass.has(square))).keys())
  })
}

// `came_from` has the square before each one that a trail passes through.
type Trails {
  hill: read Hill,
  strides: Map<Square, List<Square>>,
  came_from: Map<Square, Square> = Map(),
}

// A new trail may follow an old one backward, which hands the rest of that one over to it.
fn Trails.doors_after(self, door: Door) -> List<Door> {
  if door.side == :way_in {
    return [Door { square: @came_from.get(door.square) else door.square, side: :way_out }]
  }

  var squares = copy @strides[door.square]
  if @came_from.has(door.square) { squares.push(door.square) }
  squares.map(square => Door { square, side: :way_in })
}

// `before` has the door that led to each one that was reached.
data Search { before: Map<Door, Door>, ewe: Door? }

fn Trails.search(self) -> Search {
  var before = Map<Door, Door>(), queue = Deque<Door>()
  before[outside] = outside
  queue.push_back(outside)
  while queue.pop_front() is some(door) {
    if @hill.ewes.has(door.square) { return Search { before, ewe: door } }
    for next in @doors_after(door) {
      if before.has(next) { continue }
      before[next] = door
      queue.push_back(next)
    }
  }

  Search { before, ewe: none }
}

fn Trails.add(edit self, before: Map<Door, Door>, end: Door) {
  var door = end
  while door != outside {
    previous = before[door]
    if door.side == :way_in and previous.square == door.square {
      _ = @came_from.swap_remove(door.square)
    } else if door.side == :way_in {
      @came_from[door.square] = previous.square
    }

    door = previous
  }
}

// Where there's a choice, these are the squares that are farthest from the ewes. They come in
// reading order, and there are none if the fold is closed or never could be.
pub fn squares_to_fill(hill: Hill, open: Set<Square>) -> List<Square> {
  var trails = Trails { hill, strides: strides_on(hill, open) }

  // If a ewe can get out without setting foot on any other grass, no walls would close the fold.
  if trails.strides[outside.square].any(square => hill.ewes.has(square)) { return [] }
  loop {
    Search { before, ewe } = trails.search()
    end = ewe else return hill.ground.keys().filter(square => is_held_up_at(before, square))
    trails.add(before, end)
  }
}

fn is_held_up_at(before: Map<Door, Door>, square: Square) -> Bool {
  before.has(Door { square, side: :way_in }) and not before.has(Door { square, side: :way_out })
}

// Sorts squares into gaps, each of which is a run of squares that share sides. Corners aren't
// enough, or the holes on both sides of a boulder would be one gap.
pub fn runs_of(squares: [Square]) -> List<List<Square>> {
  claim every square in squares {
    any run in result { run.has(square) }
  }

  claim every run in result {
    run.size > 0 and every square in run { squares.has(square) }
  }

  claim every run in result { is_in_one_piece(run) }
  claim if has_no_repeats(squares) {
    every run in result { has_no_repeats(run) }
  }

  claim every later in 0..result.size {
    every earlier in 0..later { are_separate(result[earlier], result[later]) }
  }

  var runs = List<List<Square>>(), left: List<Square> = squares
  while left.first() is some(first) {
    invariant every square in squares {
      left.has(square) or any run in runs { run.has(square) }
    }

    invariant every square in left { squares.has(square) }

    invariant if has_no_repeats(squares) {
      has_no_repeats(left) and every run in runs { has_no_repeats(run) }
    }

    invariant every run in runs { is_in_one_piece(run) and are_separate(run, left) }
    invariant every later in 0..runs.size {
      every earlier in 0..later { are_separate(runs[earlier], runs[later]) }
    }

    run = joined_to(first, left)
    left = left.filter(square => not run.has(square))
    runs.push(run)
  }

  runs
}

// No square of one is in the other, or shares a side with it.
pub spec fn are_separate(these: [Square], those: [Square]) -> Bool {
  every a in these {
    every b in those { (a.x - b.x).abs() + (a.y - b.y).abs() > 1 }
  }
}

// However these squares are split in two, a square of one part shares a side with one of the other.
pub spec fn is_in_one_piece(squares: [Square]) -> Bool {
  every part: Set<Square> {
    if splits(part, squares) { joins_the_rest(part, squares) }
  }
}

spec fn joins_the_rest(part: Set<Square>, squares: [Square]) -> Bool {
  any a in squares {
    any b in squares { part.has(a) and not part.has(b) and is_within_a_side(a, b) }
  }
}

spec fn is_within_a_side(a: Square, b: Square) -> Bool {
  (a.x - b.x).abs() + (a.y - b.y).abs() <= 1
}

proof fn grows_in_one_piece(run: [Square], grown: [Square]) {
  require is_in_one_piece(run) and every square in run { grown.has(square) }
  require every a in grown {
    any b in run { is_within_a_side(a, b) }
  }

  claim every part: Set<Square> {
    if splits(part, grown) { joins_the_rest(part, grown) }
  }
}

spec fn splits(part: Set<Square>, squares: [Square]) -> Bool {
  (any square in squares { part.has(square) }) and any square in squares { not part.has(square) }
}

fn joined_to(first: Square, squares: [Square]) -> List<Square> {
  proved require squares.has(first)
  claim result.has(first) and every square in result { squares.has(square) }
  claim every square in squares { result.has(square) or are_separate(result, [square]) }
  claim if has_no_repeats(squares) { has_no_repeats(result) }
  claim is_in_one_piece(result)

  var run: List<Square> = [first]
  loop {
    invariant is_in_one_piece(run)

    grown = squares.filter(a => run.any(b => (a.x - b.x).abs() + (a.y - b.y).abs() <= 1))
    if grown == run { return run }
    proof grows_in_one_piece(run, grown)
    run = grown
  }
}
