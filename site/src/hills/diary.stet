// What's kept from one visit to the next.
import json { Json }
import ./place { Place, is_fold_on }
import ../rules/fold { Fold }
import ../rules/verdict { inspect }
import ../rules/wall { Wall }

// A best fold is kept as its walls, and counted afresh, so a saved score can never be wrong.
pub data Entry is Json { walls: List<Wall> = [], best_walls: List<Wall> = [] }

pub type Diary { pub readonly place: Place = :home_paddock, entries: Map<Place, Entry> = Map() }
  // Only this file can write the entries, and nothing that it does lowers a best score.
  claim every method {
    every hill: Place {
      if score_of(hill, old @entry(hill).best_walls) is some(before) {
        score_of(hill, @entry(hill).best_walls) is some(after) and after >= before
      }
    }
  }

pub Diary is Json

pub fn Diary.new() -> Diary { Diary {} }

pub fn Diary.go_to(edit self, place: Place) {
  claim @place == place and every hill: Place { @entry(hill) == old @entry(hill) }

  @place = place
}

pub fn Diary.entry(self, place: Place) -> Entry { @entries.get(place) else Entry {} }

pub fn score_of(place: Place, walls: [Wall]) -> Int? {
  if walls.is_empty() { none } else { inspect(place.fold_of(walls)).score() }
}

// A fold that's saved as its walls gets the score that the dog gave it.
pub proof fn is_scored_as_it_was(place: Place, fold: Fold) {
  require is_fold_on(place, fold) and fold.walls.size > 0
  claim if score_of(place, fold.walls) returns score { score == inspect(fold).score() }
}

spec fn only_entry_differs(a: Diary, b: Diary, place: Place) -> Bool {
  a.place == b.place and every other: Place { other == place or a.entry(other) == b.entry(other) }
}

pub fn Diary.keep_walls(edit self, place: Place, walls: [Wall]) {
  claim @entry(place).walls == walls and @entry(place).best_walls == old @entry(place).best_walls
  claim only_entry_differs(self, old self, place)

  @entries.get_or_insert(place, Entry {}).walls = walls
}

// A fold that only equals the best doesn't replace it.
pub fn Diary.keep_if_best(edit self, place: Place, walls: [Wall]) {
  // A best score never goes down.
  claim if score_of(place, old @entry(place).best_walls) is some(before) {
    score_of(place, @entry(place).best_walls) is some(after) and after >= before
  }

  // The walls are kept just when they're sound and beat any best that there is.
  spec best_so_far = old @entry(place).best_walls
  claim @entry(place).best_walls == match (score_of(place, walls), score_of(place, best_so_far)) {
    (some(_), none) => walls
    (some(offered), some(held)) if offered > held => walls
    else => best_so_far
  }

  claim @entry(place).walls == old @entry(place).walls and only_entry_differs(self, old self, place)

  score = score_of(place, walls) else return
  if score_of(place, @entry(place).best_walls) is some(best) and best >= score { return }
  @entries.get_or_insert(place, Entry {}).best_walls = walls
}
