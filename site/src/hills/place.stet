// The hills that can be played: eight from the gentlest to the hardest, and the player's own.
import json { Json }
import ./made { Made }
import ./maps
import ./old_folds
import ../rules/fold { Fold, fold_on }
import ../rules/hill { Hill }
import ../rules/verdict { inspect }
import ../rules/wall { Section, Wall }

// A player's hill is known by all that it came with. `twin` tells apart any that were just alike.
// If it takes a wider fold, that's in the diary, so it's still the same place to every tab.
pub type Place =
  | home_paddock
  | giants_marbles
  | mire_foot
  | raven_scar
  | two_springs
  | bare_tops
  | the_stray
  | black_moss
  | made(made: Made, twin: Int)

pub Place is Json

pub const the_eight: List<Place> = [
  :home_paddock, :giants_marbles, :mire_foot, :raven_scar, :two_springs, :bare_tops, :the_stray,
  :black_moss,
]

pub table Place.title(self) -> Str {
  :home_paddock   => "Home Paddock"
  :giants_marbles => "Giant’s Marbles"
  :mire_foot      => "Mire Foot"
  :raven_scar     => "Raven Scar"
  :two_springs    => "Two Springs"
  :bare_tops      => "Bare Tops"
  :the_stray      => "The Stray"
  :black_moss     => "Black Moss"
  :made(made, _)  => made.plan.title
}

pub table Place.advice(self) -> Str {
  :home_paddock   => "The cliff is half a fold already. Wall in the rest."
  :giants_marbles => "A boulder is a square of wall that costs you nothing."
  :mire_foot      => "Bog won’t bear a wall or stop a ewe. Build around it."
  :raven_scar     => "The whole dozen, and more grass than they can hold."
  :two_springs    => "One fold or two, so long as every ewe can drink."
  :bare_tops      => "No cliffs up here. Every stone has to earn its place."
  :the_stray      => "One ewe has wandered, and she needs water too."
  :black_moss     => "The bog cuts deep, and there’s little wall to spare."
  :made(_, _)     => "Can you beat the maker’s fold?"
}

pub table Place.hill(self) -> Hill {
  :home_paddock   => @read(maps.home_paddock)
  :giants_marbles => @read(maps.giants_marbles)
  :mire_foot      => @read(maps.mire_foot)
  :raven_scar     => @read(maps.raven_scar)
  :two_springs    => @read(maps.two_springs)
  :bare_tops      => @read(maps.bare_tops)
  :the_stray      => @read(maps.the_stray)
  :black_moss     => @read(maps.black_moss)
  :made(made, _)  => made.fold().hill
}

table original_walls_of(place: Place) -> List<Wall> {
  :home_paddock   => old_folds.home_paddock
  :giants_marbles => old_folds.giants_marbles
  :mire_foot      => old_folds.mire_foot
  :raven_scar     => old_folds.raven_scar
  :two_springs    => old_folds.two_springs
  :bare_tops      => old_folds.bare_tops
  :the_stray      => old_folds.the_stray
  :black_moss     => old_folds.black_moss
  :made(made, _)  => made.plan.walls
}

fn Place.read(self, map: Str) -> Hill {
  Hill.read(map, sections: @sections()) catch _ { panic("the map of {@title()} is wrong") }
}

// The player has the same sections that the old shepherd or the maker had.
pub fn Place.sections(self) -> List<Section> {
  if self is :made(made, _) { return made.plan.sections }
  original_walls_of(self).map(wall => wall.section)
}

pub fn Place.is_made(self) -> Bool { self is :made(_, _) }

pub spec fn is_fold_on(place: Place, fold: Fold) -> Bool {
  identical(fold.hill, place.hill())
    and every wall in fold.walls { place.sections().has(wall.section) }
}

// Builds these walls on this hill. They may have come from storage, so any that don't belong are
// left out.
pub fn Place.fold_of(self, walls: [Wall]) -> Fold {
  claim identical(result.hill, @hill())
  claim every wall in result.walls { walls.has(wall) and @sections().has(wall.section) }

  // A fold that could have been built here comes back whole.
  claim every built: Fold {
    if is_fold_on(self, built) and built.walls == walls { result.walls == walls }
  }

  fold_on(@hill(), walls)
}

// The fold that the hill came with, which on a player's hill is the maker's. That may have been
// beaten since, and the one that counts now is `Diary.fold_to_beat`.
pub fn Place.original_fold(self) -> Fold { @fold_of(original_walls_of(self)) }

// Whose fold that is.
pub fn Place.rival(self) -> Str {
  if @is_made() { "maker" } else { "old shepherd" }
}

fn Place.count_original_fold(self) -> Int {
  inspect(@original_fold()).score() else panic("the original fold on {@title()} isn't sound")
}

// The eight are counted as the page is built.
const original_scores: List<Int> = the_eight.map(place => place.count_original_fold())

pub fn Place.original_score(self) -> Int {
  if the_eight.find(self) is some(index) { original_scores[index] } else { @count_original_fold() }
}
