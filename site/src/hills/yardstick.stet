// What a hill's folds are measured by.
import json { Json }
import ./place { stars_for, targets_for }

// A star is never taken back. So when a maker's fold gets wider, these are the scores that had won
// the second and the third. The first is for any fold.
pub data KeptStars is Json { second: Int? = none, third: Int? = none }

pub data Yardstick { score_to_beat: Int, kept: KeptStars = KeptStars {} }

pub fn Yardstick.stars_for(self, score: Int) -> Int {
  claim if @kept == KeptStars {} { result == stars_for(score, @score_to_beat) }

  max(stars_for(score, @score_to_beat), @kept.stars_for(score))
}

fn KeptStars.stars_for(self, score: Int) -> Int {
  if @third is some(target) and score >= target { return 3 }
  if @second is some(target) and score >= target { 2 } else { 0 }
}

// Each star that either has, at the lower of the scores that won it.
pub fn KeptStars.joined_with(self, other: KeptStars) -> KeptStars {
  claim every score: Int {
    result.stars_for(score) == max(@stars_for(score), other.stars_for(score))
  }

  KeptStars { second: lower_of(@second, other.second), third: lower_of(@third, other.third) }
}

fn lower_of(one: Int?, other: Int?) -> Int? { min(one else return other, other else return one) }

// The stars that a player's best score has won.
pub fn Yardstick.won_by(self, best: Int?) -> KeptStars {
  // They're worth just what each fold up to his best was, and a wider fold gains nothing from them.
  claim match best {
    some(held) => every score: Int {
      if score >= 0 and held >= 0 {
        max(1, result.stars_for(score)) == @stars_for(min(score, held))
      }
    }
    none => result == KeptStars {}
  }

  reached = best else return KeptStars {}
  targets = targets_for(@score_to_beat)
  KeptStars {
    second: lowest_reached(reached, @kept.second, targets[1]),
    third: lowest_reached(reached, @kept.third, targets[2]),
  }
}

fn lowest_reached(best: Int, kept: Int?, target: Int) -> Int? {
  lowest = min(kept else target, target)
  if best >= lowest { lowest } else { none }
}
