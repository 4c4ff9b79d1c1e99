// What the dog makes of a fold.
import ./fold { Fold, has_room_on, is_open }
import ./gaps { is_in_one_piece, squares_to_fill }
import ./hill { Ground, Hill }
import ./leaks { Leak, find_leaks, has_shortest_route, is_past_mending, keep_apart, marked_by }
import ./needed { is_needed }
import ./routes { can_reach, explore, leads }
import ./square { Square, has_no_repeats }
import ./ways_out { goes_through, is_way_out }

// Only the first fault is reported, since a leaky fold lets the flock into every bog on the hill.
pub type Verdict =
  | leaky(leaks: List<Leak>)
  | boggy(route: List<Square>)
  | dry(thirsty: List<Square>)
  | sound(score: Int)

// `reach` has the squares that the flock can get to, nearest first.
pub data Report { reach: List<Square>, verdict: Verdict }

spec fn can_reach_any(hill: Hill, open: Set<Square>, starts: [Square], ground: Ground) -> Bool {
  any square: Square {
    hill.ground.get(square) == ground and can_reach(open, starts, square)
  }
}

spec fn is_closed(hill: Hill, open: Set<Square>) -> Bool {
  every route: List<Square> { not is_way_out(hill, open, route) }
}

pub spec fn is_sound(hill: Hill, open: Set<Square>) -> Bool {
  is_closed(hill, open)
    and not can_reach_any(hill, open, hill.ewes, :bog)
    and every ewe in hill.ewes { can_reach_any(hill, open, [ewe], :spring) }
}

pub fn inspect(fold: Fold) -> Report {
  spec hill = fold.hill
  spec ground = fold.open_ground()

  // A fold is scored just when it's closed, has no bog, and gives every ewe water.
  claim (result.verdict is :sound(_)) == is_sound(hill, ground)
  claim (result.verdict is :leaky(_)) == not is_closed(hill, ground)
  claim (result.verdict is :boggy(_))
    == (is_closed(hill, ground) and can_reach_any(hill, ground, hill.ewes, :bog))

  // The score counts each square that the flock can reach once, and no others.
  claim every square: Square {
    result.reach.has(square) == can_reach(ground, hill.ewes, square)
  }

  claim every later in 0..result.reach.size {
    every earlier in 0..later { result.reach[earlier] != result.reach[later] }
  }

  claim if result.verdict is :sound(score) {
    score == result.reach.sum(square => hill.worth(square))
  }

  // A wall could stand on every square of a gap. The one exception is a leak with no such square
  // anywhere on its route, which no player could ever mend. It's marked just where it leaves the
  // map.
  claim if result.verdict is :leaky(leaks) {
    every leak in leaks {
      (every square in leak.gap { has_room_on(fold, square) }) or is_past_mending(hill, leak)
    }
  }

  // No square is marked twice, and none in vain: with walls on all the others, a ewe would get out.
  claim if result.verdict is :leaky(leaks) {
    (every leak in leaks { has_no_repeats(leak.gap) })
      and every square in marked_by(leaks) { is_needed(hill, ground, marked_by(leaks), square) }
  }

  // Marks that don't join up side to side are different leaks, so each gets a route of its own.
  claim if result.verdict is :leaky(leaks) {
    every leak in leaks { is_in_one_piece(leak.gap) }
  }

  // Each route goes through no gap but its own, so no leak is listed twice.
  claim if result.verdict is :leaky(leaks) {
    every later in 0..leaks.size {
      every earlier in 0..later { keep_apart(leaks[earlier], leaks[later]) }
    }
  }

  claim if result.verdict is :leaky(leaks) {
    every leak in leaks {
      is_past_mending(hill, leak) or has_shortest_route(hill, ground, marked_by(leaks), leak)
    }
  }

  // Each leak can be walked through its gap, and there's no way out but through those gaps.
  claim if result.verdict is :leaky(leaks) {
    every leak in leaks { goes_through(leak.route, leak.gap) }
  }

  claim if result.verdict is :leaky(leaks) {
    (every leak in leaks { is_way_out(hill, ground, leak.route) }) and every route: List<Square> {
      if is_way_out(hill, ground, route) {
        any leak in leaks {
          any square in route { leak.gap.has(square) }
        }
      }
    }
  }

  // The bog that's reported can be walked to, and the ewes that are called thirsty really are.
  claim if result.verdict is :boggy(route) {
    any goal: Square {
      hill.ground.get(goal) == :bog and leads(ground, hill.ewes, route, goal)
    }
  }

  claim if result.verdict is :dry(thirsty) {
    every ewe: Square {
      thirsty.has(ewe) == (hill.ewes.has(ewe) and not can_reach_any(hill, ground, [ewe], :spring))
    }
  }

  open = fold.open_ground()
  reach = explore(open, fold.hill.ewes).keys()
  leaks = find_leaks(fold.hill, open, squares_to_fill(fold.hill, open))
  if not leaks.is_empty() { return Report { reach, verdict: :leaky(leaks) } }
  if route_to(:bog, fold.hill, open, fold.hill.ewes) is some(route) {
    return Report { reach, verdict: :boggy(route) }
  }

  thirsty = fold.hill.ewes.filter(ewe => route_to(:spring, fold.hill, open, [ewe]) is none)
  if not thirsty.is_empty() { return Report { reach, verdict: :dry(thirsty) } }
  Report { reach, verdict: :sound(fold.hill.worth_of(reach)) }
}

// Whether the dog would pass a fold. This is much quicker than finding its leaks.
pub fn would_pass(fold: Fold) -> Bool {
  claim result == is_sound(fold.hill, fold.open_ground())

  (hill, open) = (fold.hill, fold.open_ground())
  reach = explore(open, hill.ewes).keys()
  not reach.any(square => hill.is_edge(square) or hill.is_made_of(square, :bog))
    and hill.ewes.all(ewe => route_to(:spring, hill, open, [ewe]) is not none)
}

// The shortest route to ground of some kind.
fn route_to(ground: Ground, hill: Hill, open: Set<Square>, starts: [Square]) -> List<Square>? {
  claim (result is none) == not can_reach_any(hill, open, starts, ground)
  claim if result is some(route) {
    any goal: Square {
      hill.ground.get(goal) == ground and leads(open, starts, route, goal)
    }
  }

  for goal, route in explore(open, starts) {
    if hill.is_made_of(goal, ground) { return route }
  }

  none
}

// A fold that has a fault has no score.
pub fn Report.score(self) -> Int? {
  claim match @verdict {
    :sound(score) => result == score
    else => result is none
  }

  if @verdict is :sound(score) { score } else { none }
}

// What would really hurt: the game gives a score, and then a ewe wanders off the map or into a bog.
// This is worded from the walls and the map themselves, and not from what the search makes of them.
pub proof fn no_ewe_is_lost(fold: Fold, walk: [Square]) {
  require inspect(fold).score() is not none
  require walk.size > 0 and fold.hill.ewes.has(walk[0])
  require every square in walk { is_open(fold, square) }
  require every step in 1..walk.size {
    max((walk[step].x - walk[step - 1].x).abs(), (walk[step].y - walk[step - 1].y).abs()) == 1
  }

  spec end = walk[walk.size - 1]
  claim end.x != 0 and end.x != fold.hill.width - 1
  claim end.y != 0 and end.y != fold.hill.height - 1
  claim fold.hill.ground.get(end) != :bog

  prove leads(fold.open_ground(), fold.hill.ewes, walk, end)
}

// It would hurt too if the dog marked a square that won't bear a wall, when some walls would do.
// If he ever marks one, then that hill leaks whatever is built on it.
pub proof fn no_walls_could_close(fold: Fold, other: Fold, leak: Leak, square: Square) {
  require inspect(fold).verdict is :leaky(leaks) and leaks.has(leak)
  require leak.gap.has(square) and not has_room_on(fold, square)
  require identical(other.hill, fold.hill)
  claim not is_closed(other.hill, other.open_ground())

  prove is_past_mending(fold.hill, leak)
  prove is_way_out(fold.hill, fold.open_ground(), leak.route)
  prove every step in leak.route { is_open(fold, step) }
  prove every step in leak.route { not fold.hill.can_bear_wall(step) }
  prove every step in leak.route { is_open(other, step) }
  prove is_way_out(other.hill, other.open_ground(), leak.route)
}

// Whether the dog's report shows that no walls could close the hill.
pub fn Verdict.is_hopeless(self, hill: Hill) -> Bool {
  self is :leaky(leaks) and leaks.any(leak => not leak.can_be_mended(hill))
}

// He says so whenever a ewe can get out without crossing any grass that could bear a wall.
pub proof fn wet_way_out_is_reported(fold: Fold, route: List<Square>) {
  require is_way_out(fold.hill, fold.open_ground(), route)
  require every square in route { not fold.hill.can_bear_wall(square) }
  claim if inspect(fold) returns report { report.verdict.is_hopeless(fold.hill) }
}

// And he never says so of a hill that some walls would close.
pub proof fn no_hill_is_given_up_in_vain(fold: Fold, other: Fold) {
  require inspect(fold).verdict.is_hopeless(fold.hill) and identical(other.hill, fold.hill)
  claim not is_closed(other.hill, other.open_ground())

  if inspect(fold).verdict is :leaky(leaks)
      and leaks.first_where(it => not it.can_be_mended(fold.hill)) is some(leak)
      and leak.gap.first_where(it => not fold.hill.can_bear_wall(it)) is some(square) {
    no_walls_could_close(fold, other, leak, square)
  }
}
