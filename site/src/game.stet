// The game's state: which hill is being played, and what has been built on it.
import ./hills/place { Place }
import ./rules/builder { Builder }
import ./rules/wall { Wall }

pub var place = Place.home_paddock
pub var builder = Builder(Place.home_paddock.fold_of([]))

// Every change to the walls or the hand comes through here.
pub fn build(change: fn(edit Builder)) { change(edit @builder) }

pub fn rebuild(walls: [Wall]) {
  fold = @place.fold_of(walls)
  build(it => it.rebuild(fold))
}
