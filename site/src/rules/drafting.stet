// The changes that a maker can make to a hill, and what becomes of the ewes and walls on it.
import ./fold { Fold, fold_on, walls_that_suit }
import ./hill { Ground, Hill }
import ./square { Square }
import ./wall { Section }

pub const least_side = 6
pub const most_width = 18
pub const most_height = 13
pub const most_ewes = 6

pub fn is_within_limits(hill: Hill) -> Bool {
  least_side <= hill.width <= most_width
    and least_side <= hill.height <= most_height
    and hill.ewes.size <= most_ewes
    and hill.ewes.all(ewe => not hill.is_edge(ewe))
    and are_all_different(hill.ewes)
    and hill.sections.size > 0
    and are_all_different(hill.sections)
}

fn are_all_different<T: Equal>(items: [T]) -> Bool {
  claim result == every later in 0..items.size {
    every earlier in 0..later { items[earlier] != items[later] }
  }

  for index, item in items {
    if items[..index].has(item) { return false }
  }

  true
}

// What every change has in common: it keeps to the limits, and loses just the walls that it has to.
spec fn is_fair_change(before: Fold, after: Fold) -> Bool {
  after.walls == walls_that_suit(after.hill, before.walls)
    and if is_within_limits(before.hill) { is_within_limits(after.hill) }
}

pub fn painted(fold: Fold, squares: [Square], paint: Ground) -> Fold {
  claim is_fair_change(fold, result) and result.hill.sections == fold.hill.sections
  claim every square: Square {
    result.hill.ground.get(square)
      == if squares.has(square) and fold.hill.ground.has(square) {
        some(paint)
      } else {
        fold.hill.ground.get(square)
      }
  }

  claim every ewe: Square {
    result.hill.ewes.has(ewe)
      == (fold.hill.ewes.has(ewe) and result.hill.ground.get(ewe) is some(:thin | :fair | :lush))
  }

  fold_on(fold.hill.painted(squares, paint), fold.walls)
}

pub type NoPlaceForEwe = on_the_edge | not_grass | flock_is_full

// Why a ewe can't be added on this square.
pub fn refusal_of_ewe(hill: Hill, square: Square) -> NoPlaceForEwe? {
  claim (result is none)
    == (0 < square.x < hill.width - 1
      and 0 < square.y < hill.height - 1
      and hill.ground.get(square) is some(:thin | :fair | :lush)
      and hill.ewes.size < 6)

  if hill.is_edge(square) { return :on_the_edge }
  if hill.ground.get(square)?.is_grass() != true { return :not_grass }
  if hill.ewes.size >= most_ewes { :flock_is_full } else { none }
}

// Removes the ewe that's on this square, or else adds one, unless she's refused.
pub fn with_ewe_toggled(fold: Fold, square: Square) -> Fold {
  claim is_fair_change(fold, result)
  claim result.hill.ground == fold.hill.ground and result.hill.sections == fold.hill.sections
  claim result.hill.ewes.has(square)
    == (not fold.hill.ewes.has(square) and refusal_of_ewe(fold.hill, square) is none)
  claim every other: Square {
    other == square or result.hill.ewes.has(other) == fold.hill.ewes.has(other)
  }

  hill = fold.hill
  var ewes = hill.ewes.filter(ewe => ewe != square)
  if not hill.ewes.has(square) and refusal_of_ewe(hill, square) is none { ewes.push(square) }
  fold_on(hill.with_ewes(ewes), fold.walls)
}

// Chooses a section or gives it up. The last one can't be given up.
pub fn with_section_toggled(fold: Fold, section: Section) -> Fold {
  claim is_fair_change(fold, result)
  claim result.hill.ground == fold.hill.ground and result.hill.ewes == fold.hill.ewes
  claim result.hill.sections.has(section)
    == (not fold.hill.sections.has(section)
      or every chosen in fold.hill.sections { chosen == section })
  claim every other: Section {
    other == section or result.hill.sections.has(other) == fold.hill.sections.has(other)
  }

  hill = fold.hill
  sections = Section.all.filter(it => hill.sections.has(it) != (it == section))
  fold_on(if sections.is_empty() { hill } else { hill.with_sections(sections) }, fold.walls)
}
