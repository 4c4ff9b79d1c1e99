// A wider maker's fold, which one of the player's hills has taken from a link.
import json { Json }
import ./made { Made }
import ./place { Place }
import ./plan { Plan }
import ./yardstick { KeptStars, Yardstick }
import ../rules/verdict { inspect }
import ../rules/wall { Wall }

// Like a best fold, it's kept as its walls and counted afresh.
pub data Widening is Json { walls: List<Wall>, kept_stars: KeptStars }

// A player's hill with another maker's fold. This is none unless it could have been finished so.
pub fn remade(place: Place, walls: [Wall]) -> Made? {
  :made(made, _) = place else return none
  Made.from_plan(Plan { ..made.plan, walls })
}

pub fn makers_score(place: Place, walls: [Wall]) -> Int? {
  if remade(place, walls) is none { none } else { inspect(place.fold_of(walls)).score() }
}

pub fn yardstick_of(place: Place, widening: Widening?) -> Yardstick {
  wider = widening else return Yardstick { old_score: place.old_score() }
  old_score = inspect(place.fold_of(wider.walls)).score() else panic("a maker's fold is sound")
  Yardstick { old_score, kept: wider.kept_stars }
}
