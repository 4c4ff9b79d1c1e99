// Brings together what this tab has yet to save, and what another has saved meanwhile.
//
// Throughout, `mine` and `theirs` both grew from `base`. Where they've changed the very same thing,
// theirs stands, since it's the one that was saved.
import ./diary { Diary, Draft, Entry, most_made_hills, score_of }
import ./place { Place }
import ./plan { Plan }
import ../rules/wall { Wall }
import ./yardstick { Widening, suits, yardstick_of }

pub fn merged(base: Diary, mine: Diary, theirs: Diary) -> Diary {
  // A hill that they've added or played on stays, and one that they've removed doesn't come back.
  claim every hill: Place {
    if theirs.has(hill) and (mine.has(hill) or has_touched(theirs, base, hill)) { result.has(hill) }
  }

  claim every hill: Place {
    if base.has(hill) and not theirs.has(hill) { not result.has(hill) }
  }

  // On a hill that stays, neither tab's new best is lost.
  claim every hill: Place {
    if theirs.has(hill) and result.has(hill) and theirs.entry(hill) != base.entry(hill) {
      is_as_good(hill, result.entry(hill), theirs.entry(hill))
    }
  }

  claim every hill: Place {
    if mine.has(hill) and result.has(hill) and mine.entry(hill) != base.entry(hill) {
      is_as_good(hill, result.entry(hill), mine.entry(hill))
    }
  }

  (hills, is_crowded) = hills_that_stay(base, mine, theirs)
  var entries = Map<Place, Entry>()
  for index, hill in hills {
    invariant every other: Place { entries.has(other) == hills[..index].has(other) }
    invariant every other, entry in entries { is_fair_entry(other, entry, base, mine, theirs) }

    entries[hill] = entry_on(hill, base, mine, theirs)
  }

  // A hill that there's no longer room for may have been finished from the draft that's saved.
  var draft = merged_draft(base.draft, mine.draft, theirs.draft)
  if is_crowded and draft is none { draft = theirs.draft }
  Diary.of(pick(base.place, mine.place, theirs.place), entries, draft)
}

// The hills that get entries, and whether any of mine was left out for want of room.
fn hills_that_stay(base: Diary, mine: Diary, theirs: Diary) -> (List<Place>, Bool) {
  claim every hill: Place {
    if theirs.hills().has(hill) and (mine.has(hill) or has_touched(theirs, base, hill)) {
      result.0.has(hill)
    }
  }

  claim every hill: Place {
    if not hill.is_made() and mine.hills().has(hill) and has_touched(mine, base, hill) {
      result.0.has(hill)
    }
  }

  claim every hill in result.0 { theirs.has(hill) or not base.has(hill) }

  kept = theirs.hills().filter(hill => mine.has(hill) or has_touched(theirs, base, hill))
  begun = mine.hills().filter(hill => not hill.is_made() and has_touched(mine, base, hill))
  added = mine.made_hills().filter(hill => not base.has(hill) and not theirs.has(hill))
  room = max(0, most_made_hills - kept.count(hill => hill.is_made()))
  (kept + begun + added[..min(room, added.size)], added.size > room)
}

spec fn is_fair_entry(hill: Place, entry: Entry, base: Diary, mine: Diary, theirs: Diary) -> Bool {
  suits(hill, entry.widening)
    and (theirs.entry(hill) == base.entry(hill) or is_as_good(hill, entry, theirs.entry(hill)))
    and (not mine.has(hill)
      or mine.entry(hill) == base.entry(hill)
      or is_as_good(hill, entry, mine.entry(hill)))
}

fn entry_on(hill: Place, base: Diary, mine: Diary, theirs: Diary) -> Entry {
  claim is_fair_entry(hill, result, base, mine, theirs)

  if not mine.has(hill) { return theirs.entry(hill) }
  merged_entry(hill, base.entry(hill), mine.entry(hill), theirs.entry(hill))
}

fn has_touched(diary: Diary, base: Diary, hill: Place) -> Bool {
  not base.has(hill) or diary.entry(hill) != base.entry(hill)
}

spec fn is_as_good(hill: Place, entry: Entry, other: Entry) -> Bool {
  if score_of(hill, other.best_walls) is some(best) {
    score_of(hill, entry.best_walls) is some(kept) and kept >= best
  }
}

fn pick<T: Equal + Copy>(base: T, mine: T, theirs: T) -> T {
  if theirs == base { mine } else { theirs }
}

fn merged_entry(hill: Place, base: Entry, mine: Entry, theirs: Entry) -> Entry {
  if mine == base or theirs == base { return pick(base, mine, theirs) }
  is_mine_better =
    (score_of(hill, mine.best_walls) else -1) > (score_of(hill, theirs.best_walls) else -1)
  best_walls = if is_mine_better { mine.best_walls } else { theirs.best_walls }
  Entry {
    walls: hill.fold_of(merged_walls(base.walls, mine.walls, theirs.walls)).walls,
    best_walls,
    widening: merged_widening(hill, mine, theirs),
  }
}

// The wider of the makers' folds, with every star that either tab has shown.
fn merged_widening(hill: Place, mine: Entry, theirs: Entry) -> Widening? {
  (my_stick, their_stick) = (yardstick_of(hill, mine.widening), yardstick_of(hill, theirs.widening))
  wider = try if my_stick.score_to_beat > their_stick.score_to_beat {
    mine.widening
  } else {
    theirs.widening
  }

  kept = my_stick.won_by(score_of(hill, mine.best_walls))
    .joined_with(their_stick.won_by(score_of(hill, theirs.best_walls)))
  Widening { ..wider, kept_stars: kept }
}

// Theirs come first, so that where two walls can't both stand, it's mine that's left out.
fn merged_walls(base: [Wall], mine: [Wall], theirs: [Wall]) -> List<Wall> {
  theirs.filter(wall => mine.has(wall) or not base.has(wall)) + mine.filter(
    wall => not base.has(wall)
      and base.filter(it => it.section == wall.section)
        == theirs.filter(it => it.section == wall.section)
  )
}

fn merged_draft(base: Draft?, mine: Draft?, theirs: Draft?) -> Draft? {
  // Leaving the draft or returning to it is no work on it.
  if mine is none and theirs?.plan == base?.plan { return none }
  (some(was), some(my), some(their)) = (base, mine, theirs) else return pick(base, mine, theirs)
  title = pick(was.plan.title, my.plan.title, their.plan.title)
  Draft {
    plan: Plan { ..merged_plan(was.plan, my.plan, their.plan) else their.plan, title },
    is_open: pick(was.is_open, my.is_open, their.is_open),
  }
}

// All of a plan but its title. This is none if my changes don't go with theirs.
fn merged_plan(base: Plan, mine: Plan, theirs: Plan) -> Plan? {
  if Plan { ..theirs, title: base.title } == base { return mine }
  if size_of(mine) != size_of(base) or size_of(theirs) != size_of(base) { return none }
  (width, height) = size_of(base)
  plan = Plan {
    ..theirs,
    ground: List.filled_by(
      height,
      y => List.filled_by(
        width,
        x => pick(base.ground[y][x], mine.ground[y][x], theirs.ground[y][x]),
      ),
    ),
    ewes: merged_items(base.ewes, mine.ewes, theirs.ewes),
    sections: merged_items(base.sections, mine.sections, theirs.sections),
    walls: merged_walls(base.walls, mine.walls, theirs.walls),
  }

  walls = (try plan.fold()).walls
  if theirs.walls.any(wall => not base.walls.has(wall) and not walls.has(wall)) { return none }
  Plan { ..plan, walls }
}

fn size_of(plan: Plan) -> (Int, Int) { (plan.ground[0].size, plan.ground.size) }

fn merged_items<T: Equal + Copy>(base: [T], mine: [T], theirs: [T]) -> List<T> {
  theirs.filter(item => mine.has(item) or not base.has(item))
    + mine.filter(item => not base.has(item) and not theirs.has(item))
}
