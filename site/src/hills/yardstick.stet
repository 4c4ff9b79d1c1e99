// A hill's stars: the scores that earn them, and those that are kept when a link brings a wider
// maker's fold.
import json { Json }
import ./made { Made }
import ./place { Place }
import ./plan { Plan }
import ../rules/verdict { inspect }
import ../rules/wall { Wall }

// The score that earns each of the three stars. Any sound fold earns the first.
pub fn targets_for(score_to_beat: Int) -> List<Int> {
  [0, (score_to_beat * 7).ceil_div(10), (score_to_beat * 9).ceil_div(10)]
}

// The stars that a score earns against this fold alone. The page asks `Yardstick.stars_for`, which
// counts kept ones too.
pub fn targets_met(score: Int, score_to_beat: Int) -> Int {
  claim if score >= 0 {
    result
      == if 100 * score >= 90 * score_to_beat {
        3
      } else if 100 * score >= 70 * score_to_beat {
        2
      } else {
        1
      }
  }

  targets_for(score_to_beat).count(target => score >= target)
}

// A star is never taken back. So when a maker's fold gets wider, these are the scores that had won
// the second and the third. The first is for any fold.
pub data KeptStars is Json { second: Int? = none, third: Int? = none }

fn KeptStars.count_at(self, score: Int) -> Int {
  if @third is some(target) and score >= target { return 3 }
  if @second is some(target) and score >= target { 2 } else { 0 }
}

// Each star that either has, at the lower of the scores that won it.
pub fn KeptStars.joined_with(self, other: KeptStars) -> KeptStars {
  claim every score: Int {
    result.count_at(score) == max(@count_at(score), other.count_at(score))
  }

  KeptStars { second: lower_of(@second, other.second), third: lower_of(@third, other.third) }
}

fn lower_of(one: Int?, other: Int?) -> Int? { min(one else return other, other else return one) }

// What a hill's folds are measured by now.
pub data Yardstick { score_to_beat: Int, kept: KeptStars = KeptStars {} }

pub fn Yardstick.stars_for(self, score: Int) -> Int {
  claim if @kept == KeptStars {} { result == targets_met(score, @score_to_beat) }

  max(targets_met(score, @score_to_beat), @kept.count_at(score))
}

// Making a yardstick may mean counting a maker's fold, so it's asked for only if there's a best.
pub fn stars_for_best(best: Int?, yardstick: fn() -> Yardstick) -> Int {
  if best is some(score) { yardstick().stars_for(score) } else { 0 }
}

// The stars that a player's best score has won.
pub fn Yardstick.won_by(self, best: Int?) -> KeptStars {
  // They're worth just what each fold up to his best was, and a wider fold gains nothing from them.
  claim match best {
    some(held) => every score: Int {
      if score >= 0 and held >= 0 {
        max(1, result.count_at(score)) == @stars_for(min(score, held))
      }
    }
    none => result == KeptStars {}
  }

  reached = best else return KeptStars {}
  targets = targets_for(@score_to_beat)
  KeptStars {
    second: lowest_reached(reached, @kept.second, targets[1]),
    third: lowest_reached(reached, @kept.third, targets[2]),
  }
}

fn lowest_reached(best: Int, kept: Int?, target: Int) -> Int? {
  lowest = min(kept else target, target)
  if best >= lowest { lowest } else { none }
}

// A wider maker's fold, which one of the player's hills has taken from a link. `made` is the hill
// with that fold, which is checked and counted afresh as the original is.
pub data Widening is Json { made: Made, kept_stars: KeptStars }

// A hill takes nothing from a link but its walls.
pub fn suits(place: Place, widening: Widening?) -> Bool {
  plan = (widening else return true).made.plan
  place is :made(first, _) and plan == Plan { ..first.plan, walls: plan.walls }
}

// A player's hill with another maker's fold. This is none unless it could have been finished so.
pub fn remade(place: Place, walls: [Wall]) -> Made? {
  :made(first, _) = place else return none
  Made.from_plan(Plan { ..first.plan, walls })
}

pub fn makers_score(place: Place, made: Made) -> Int {
  inspect(place.fold_of(made.plan.walls)).score() else panic("a maker's fold is sound")
}

pub fn yardstick_of(place: Place, widening: Widening?) -> Yardstick {
  wider = widening else return Yardstick { score_to_beat: place.original_score() }
  Yardstick { score_to_beat: makers_score(place, wider.made), kept: wider.kept_stars }
}
