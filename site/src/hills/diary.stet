// What's kept from one visit to the next.
import json { Json }
import ./place { Place }
import ../rules/verdict { inspect }
import ../rules/wall { Wall }

// A best fold is kept as its walls, and counted afresh, so a saved score can never be wrong.
pub data Entry is Json { walls: List<Wall> = [], best_walls: List<Wall> = [] }

pub data Diary is Json { place: Place = :home_paddock, entries: Map<Place, Entry> = Map() }

pub fn Diary.entry(self, place: Place) -> Entry { @entries.get(place) else Entry {} }

pub fn score_of(place: Place, walls: [Wall]) -> Int? {
  if walls.is_empty() { none } else { inspect(place.fold_of(walls)).score() }
}

pub fn Diary.keep_walls(edit self, place: Place, walls: [Wall]) {
  @entries.get_or_insert(place, Entry {}).walls = walls
}

// A fold that only equals the best doesn't replace it.
pub fn Diary.keep_if_best(edit self, place: Place, walls: [Wall]) {
  // A best score never goes down.
  claim if score_of(place, old @entry(place).best_walls) is some(before) {
    score_of(place, @entry(place).best_walls) is some(after) and after >= before
  }

  score = score_of(place, walls) else return
  if score_of(place, @entry(place).best_walls) is some(best) and best >= score { return }
  @entries.get_or_insert(place, Entry {}).best_walls = walls
}
