// The hills that can be played, from the gentlest to the hardest.
import json { Json }
import ./maps
import ./old_folds
import ../rules/fold { Fold, fold_on }
import ../rules/hill { Hill }
import ../rules/verdict { inspect }
import ../rules/wall { Section, Wall }

pub table Place  | title: Str        | advice: Str {
  home_paddock   | "Home Paddock"    | "The cliff is half a fold already. Wall in the rest."
  giants_marbles | "Giant’s Marbles" | "A boulder is a square of wall that costs you nothing."
  mire_foot      | "Mire Foot"       | "Bog won’t bear a wall or stop a ewe. Build around it."
  raven_scar     | "Raven Scar"      | "The whole dozen, and more grass than they can hold."
  two_springs    | "Two Springs"     | "One fold or two, so long as every ewe can drink."
  bare_tops      | "Bare Tops"       | "No cliffs up here. Every stone has to earn its place."
  the_stray      | "The Stray"       | "One ewe has wandered, and she needs water too."
  black_moss     | "Black Moss"      | "The bog cuts deep, and there’s little wall to spare."
}

pub Place is Json

table map_of(place: Place) -> Str {
  :home_paddock   => maps.home_paddock
  :giants_marbles => maps.giants_marbles
  :mire_foot      => maps.mire_foot
  :raven_scar     => maps.raven_scar
  :two_springs    => maps.two_springs
  :bare_tops      => maps.bare_tops
  :the_stray      => maps.the_stray
  :black_moss     => maps.black_moss
}

table old_walls_of(place: Place) -> List<Wall> {
  :home_paddock   => old_folds.home_paddock
  :giants_marbles => old_folds.giants_marbles
  :mire_foot      => old_folds.mire_foot
  :raven_scar     => old_folds.raven_scar
  :two_springs    => old_folds.two_springs
  :bare_tops      => old_folds.bare_tops
  :the_stray      => old_folds.the_stray
  :black_moss     => old_folds.black_moss
}

pub fn Place.hill(self) -> Hill {
  Hill.read(map_of(self), sections: @sections()) catch _ { panic("the map of {@title} is wrong") }
}

// The player has the same sections that the old shepherd had.
pub fn Place.sections(self) -> List<Section> { old_walls_of(self).map(wall => wall.section) }

pub spec fn is_fold_on(place: Place, fold: Fold) -> Bool {
  identical(fold.hill, place.hill())
    and every wall in fold.walls { place.sections().has(wall.section) }
}

// Builds these walls on this hill. They may have come from storage, so any that don't belong are
// left out.
pub fn Place.fold_of(self, walls: [Wall]) -> Fold {
  claim identical(result.hill, @hill())
  claim every wall in result.walls { walls.has(wall) and @sections().has(wall.section) }

  // A fold that could have been built here comes back whole.
  claim every built: Fold {
    if is_fold_on(self, built) and built.walls == walls { result.walls == walls }
  }

  fold_on(@hill(), walls)
}

pub fn Place.old_fold(self) -> Fold { @fold_of(old_walls_of(self)) }

const old_scores: List<Int> = Place.all.map(place => {
  inspect(place.old_fold()).score() else panic("the old fold on {place.title} isn't sound")
})

pub fn Place.old_score(self) -> Int { old_scores[Int(self)] }

// The score that earns each of the three stars. Any sound fold earns the first.
pub fn Place.targets(self) -> List<Int> {
  [0, (@old_score() * 7).ceil_div(10), (@old_score() * 9).ceil_div(10)]
}

pub fn Place.stars_for(self, score: Int) -> Int {
  claim if score >= 0 {
    result
      == if 100 * score >= 90 * @old_score() {
        3
      } else if 100 * score >= 70 * @old_score() {
        2
      } else {
        1
      }
  }

  @targets().count(target => score >= target)
}

pub fn Place.next(self) -> Place? { Place.all.get(Int(self) + 1) }
