// A wider maker's fold, which one of the player's hills has taken from a link.
import json { Json }
import ./made { Made }
import ./place { Place }
import ./plan { Plan }
import ./yardstick { KeptStars, Yardstick }
import ../rules/verdict { inspect }
import ../rules/wall { Wall }

// `made` is the hill with its new fold, which is checked and counted afresh as the first one is.
pub data Widening is Json { made: Made, kept_stars: KeptStars }

// A hill takes nothing from a link but its walls.
pub fn suits(place: Place, widening: Widening?) -> Bool {
  plan = (widening else return true).made.plan
  place is :made(first, _) and plan == Plan { ..first.plan, walls: plan.walls }
}

// A player's hill with another maker's fold. This is none unless it could have been finished so.
pub fn remade(place: Place, walls: [Wall]) -> Made? {
  :made(first, _) = place else return none
  Made.from_plan(Plan { ..first.plan, walls })
}

pub fn makers_score(place: Place, made: Made) -> Int {
  inspect(place.fold_of(made.plan.walls)).score() else panic("a maker's fold is sound")
}

pub fn yardstick_of(place: Place, widening: Widening?) -> Yardstick {
  wider = widening else return Yardstick { score_to_beat: place.original_score() }
  Yardstick { score_to_beat: makers_score(place, wider.made), kept: wider.kept_stars }
}
