// What's kept from one visit to the next.
import json { Json }
import ./made { Made, finished }
import ./place { Place, is_fold_on, the_eight }
import ./plan { Plan, plan_of }
import ./yardstick { Widening, Yardstick, makers_score, remade, suits, targets_met, yardstick_of }
import ../rules/fold { Fold }
import ../rules/verdict { inspect }
import ../rules/wall { Wall }

// A best fold is kept as its walls, and counted afresh, so a saved score can never be wrong.
pub data Entry is Json {
  walls: List<Wall> = [],
  best_walls: List<Wall> = [],
  widening: Widening? = none,
}

// While the draft is open, the page opens on it and not on the diary's `place`.
pub data Draft { plan: Plan, is_open: Bool }

pub const most_made_hills = 30

// The player's own hills are those that have entries, which are in the order that they were added.
pub type Diary {
  pub readonly place: Place = :home_paddock,
  entries: Map<Place, Entry> = Map(),
  pub readonly draft: Draft? = none,
}
  claim not @place.is_made() or @entries.has(@place)
  claim every hill, entry in @entries { suits(hill, entry.widening) }
  // Only this file can write the entries. Short of removing a hill, nothing that it does loses one,
  // or lowers a best score.
  claim every method except [remove] {
    every hill: Place {
      if old @has(hill) { @has(hill) }
    }
  }
  claim every method except [remove] {
    every hill: Place {
      if score_of(hill, old @entry(hill).best_walls) is some(before) {
        score_of(hill, @entry(hill).best_walls) is some(after) and after >= before
      }
    }
  }
  // Only a link changes a maker's fold.
  claim every method except [receive, remove] {
    every hill: Place {
      if old @has(hill) { @entry(hill).widening == old @entry(hill).widening }
    }
  }
  claim every method except [remove] {
    every hill: Place {
      if old @has(hill) { takes_nothing_back(old self, self, hill) }
    }
  }
  // Nothing that's done to a hill touches the draft.
  claim every method except [keep_draft, redraft, retitle, finish] {
    @draft?.plan == old @draft?.plan
  }

pub Diary is Json

// The maker's fold scores no less, and no fold that the player can have been shown gets fewer
// stars.
spec fn takes_nothing_back(was: Diary, now: Diary, hill: Place) -> Bool {
  if was.yardstick(hill) returns before {
    if now.yardstick(hill) returns after {
      after.score_to_beat >= before.score_to_beat
        and if score_of(hill, was.entry(hill).best_walls) is some(best) {
          every score in 0..=best { after.stars_for(score) >= before.stars_for(score) }
        }
    }
  }
}

pub fn Diary.new() -> Diary { Diary {} }

// It opens on Home Paddock if `place` isn't one of its hills.
pub fn Diary.of(place: Place, entries: Map<Place, Entry>, draft: Draft?) -> Diary {
  proved require every hill, entry in entries { suits(hill, entry.widening) }

  Diary {
    place: if place.is_made() and not entries.has(place) { :home_paddock } else { place },
    entries,
    draft,
  }
}

// Another tab may have removed a hill. Then nothing that's done on it is kept, or brings it back.
pub fn Diary.has(self, place: Place) -> Bool { not place.is_made() or @entries.has(place) }

// The hills that have entries.
pub fn Diary.hills(self) -> List<Place> { @entries.keys() }

pub fn Diary.made_hills(self) -> List<Place> {
  claim every hill: Place { result.has(hill) == (hill.is_made() and @has(hill)) }

  @entries.keys().filter(place => place.is_made())
}

pub fn Diary.has_room(self) -> Bool { @made_hills().size < most_made_hills }

pub fn Diary.hill_after(self, place: Place) -> Place? {
  hills = the_eight + @made_hills()
  hills.get((try hills.find(place)) + 1)
}

pub fn Diary.go_to(edit self, place: Place) {
  claim @place == if @has(place) { place } else { old @place }
  claim identical(@entries, old @entries)

  if not @has(place) { return }
  @place = place
  if edit @draft is some(draft) { draft.is_open = false }
}

pub fn Diary.entry(self, place: Place) -> Entry { @entries.get(place) else Entry {} }

// Whether it has a hill, a best or a maker's fold that `before` hadn't.
pub fn Diary.has_gained_on(self, before: Diary) -> Bool {
  @entries.any((hill, entry) => {
    not before.has(hill) or Entry { ..before.entry(hill), walls: entry.walls } != entry
  })
}

// One of the player's hills, with the maker's fold that it has now.
pub fn Diary.made(self, place: Place) -> Made? {
  :made(first, _) = place else return none
  @entry(place).widening?.made else first
}

// The fold that sets the stars. It's the hill's original one until a link brings a wider.
pub fn Diary.fold_to_beat(self, place: Place) -> Fold {
  if @made(place) is some(made) { place.fold_of(made.plan.walls) } else { place.original_fold() }
}

pub fn Diary.yardstick(self, place: Place) -> Yardstick {
  yardstick_of(place, @entry(place).widening)
}

// Whatever a hill has taken from links, a player who lays the walls that he's shown gets the score
// that sets the stars, and those are the walls in its link.
pub proof fn can_still_be_won(diary: Diary, place: Place, first: Made, twin: Int) {
  require place == :made(first, twin)
  claim if diary.made(place) returns now {
    if diary.fold_to_beat(place) returns fold {
      now?.plan == Plan { ..first.plan, walls: fold.walls } and is_fold_on(place, fold)
    }
  }

  claim if diary.fold_to_beat(place) returns fold {
    if inspect(fold) returns report { report.score() is not none }
  }

  claim if diary.yardstick(place) returns yardstick {
    inspect(diary.fold_to_beat(place)).score() == yardstick.score_to_beat
  }

  // Until the hill is improved, all of that is about the fold that it came with.
  claim if diary.entry(place).widening is none {
    diary.made(place) == first
      and if place.original_score() returns score { diary.yardstick(place).score_to_beat == score }
  }
}

pub fn score_of(place: Place, walls: [Wall]) -> Int? {
  if walls.is_empty() { none } else { inspect(place.fold_of(walls)).score() }
}

// A fold that's saved as its walls gets the score that the dog gave it.
pub proof fn is_scored_as_it_was(place: Place, fold: Fold) {
  require is_fold_on(place, fold) and fold.walls.size > 0
  claim if score_of(place, fold.walls) returns score { score == inspect(fold).score() }
}

spec fn only_entry_differs(a: Diary, b: Diary, place: Place) -> Bool {
  a.place == b.place and every other: Place {
    a.has(other) == b.has(other) and (other == place or a.entry(other) == b.entry(other))
  }
}

pub fn Diary.keep_walls(edit self, place: Place, walls: [Wall]) {
  claim if @has(place) { @entry(place).walls == walls }
  claim @entry(place).best_walls == old @entry(place).best_walls
  claim only_entry_differs(self, old self, place)

  if @has(place) { @entries.get_or_insert(place, Entry {}).walls = walls }
}

// A fold that only equals the best doesn't replace it.
pub fn Diary.keep_if_best(edit self, place: Place, walls: [Wall]) {
  // The walls are kept just when they're sound and beat any best that there is.
  spec best_so_far = old @entry(place).best_walls
  claim @entry(place).best_walls == match (score_of(place, walls), score_of(place, best_so_far)) {
    (some(_), none) if @has(place) => walls
    (some(offered), some(held)) if offered > held => walls
    else => best_so_far
  }

  claim @entry(place).walls == old @entry(place).walls and only_entry_differs(self, old self, place)

  if not @has(place) { return }
  score = score_of(place, walls) else return
  if score_of(place, @entry(place).best_walls) is some(best) and best >= score { return }
  @entries.get_or_insert(place, Entry {}).best_walls = walls
}

// Puts a hill, new or saved, at the end of the list, unless it's there. It doesn't check for room.
pub fn Diary.put_on_list(edit self, place: Place, widening: Widening? = none) {
  proved require suits(place, widening)
  claim @place == old @place and every hill: Place {
    @has(hill) == (hill == place or old @has(hill))
      and @entry(hill)
        == if hill == place and not old @has(hill) { Entry { widening } } else { old @entry(hill) }
  }

  claim if not old @has(place) { @made_hills() == old @made_hills() + [place] }

  if not @has(place) { @entries[place] = Entry { widening } }
}

// Puts a new hill at the end of the list, and goes to it. It's false if there's no room.
pub fn Diary.add(edit self, made: Made) -> Bool {
  claim result == (old @made_hills().size < 30)
  claim if not result { identical(self, old self) }
  claim if result {
    @place is :made(added, _)
      and added == made
      and not (old self).has(@place)
      and @made_hills() == old @made_hills() + [@place]
      and @entry(@place) == Entry {}
  }

  claim every hill: Place { @entry(hill) == old @entry(hill) }

  if not @has_room() { return false }
  var twin = 0
  while @has(:made(copy made, twin)) { twin += 1 }
  @put_on_list(:made(made, twin))
  @go_to(:made(made, twin))
  true
}

pub type Receipt = opened | improved(from: Int, to: Int) | no_room

// Goes to the hill that a link holds. If it's new, it improves one that's here, or else is added.
pub fn Diary.receive(edit self, made: Made) -> Receipt {
  spec is_known = any hill in old @made_hills() { (old self).is_copy_of(hill, made) }
  spec improves = any hill in old @made_hills() { (old self).is_improved_by(hill, made) }
  claim (result is :improved(_, _)) == (improves and not is_known)
  claim (result is :no_room) == not (is_known or improves or old @has_room())
  claim if is_known { identical(@entries, old @entries) }
  claim match result {
    :opened => @is_copy_of(@place, made)
    :improved(from, to) => @made(@place)?.plan.walls == made.plan.walls
      and from == (old self).yardstick(@place).score_to_beat
      and to == @yardstick(@place).score_to_beat
      and to > from
    :no_room => identical(self, old self)
  }

  // It's the oldest that's improved, and the list stays as it was.
  claim if result is :improved(_, _) {
    hills = old @made_hills()
    hills.first_where(hill => (old self).is_improved_by(hill, made)) == @place
      and @made_hills() == hills
  }

  // An improved hill's stars go by the new fold, but for those that the player's best had won.
  claim if result is :improved(_, to) {
    every score: Int {
      if score >= 0 {
        @yardstick(@place).stars_for(score) == match score_of(@place, @entry(@place).best_walls) {
          some(best) =>
            max(targets_met(score, to), (old self).yardstick(@place).stars_for(min(score, best)))
          none => targets_met(score, to)
        }
      }
    }
  }

  // No walls or best fold change, and nothing else does but on a hill that's improved.
  claim every hill: Place {
    @entry(hill).walls == old @entry(hill).walls
      and @entry(hill).best_walls == old @entry(hill).best_walls
      and (@entry(hill) == old @entry(hill) or result is :improved(_, _) and hill == @place)
  }

  if @made_hills().first_where(hill => @is_copy_of(hill, made)) is some(known) {
    @go_to(known)
    return :opened
  }

  if @made_hills().first_where(hill => @is_improved_by(hill, made)) is some(beaten) {
    before = @yardstick(beaten)
    kept_stars = before.won_by(score_of(beaten, @entry(beaten).best_walls))
    wider = remade(beaten, made.plan.walls) else panic("the fold suits the hill that it improves")
    @entries[beaten].widening = Widening { made: wider, kept_stars }
    @go_to(beaten)
    return :improved(from: before.score_to_beat, to: @yardstick(beaten).score_to_beat)
  }

  if @add(made) { :opened } else { :no_room }
}

fn Diary.is_copy_of(self, place: Place, made: Made) -> Bool {
  @made(place) is some(own) and (own == made or own.plan.is_same_as(made.plan))
}

fn Diary.is_improved_by(self, place: Place, made: Made) -> Bool {
  place is :made(own, _)
    and own.plan.has_same_hill_as(made.plan)
    and remade(place, made.plan.walls) is some(wider)
    and makers_score(place, wider) > @yardstick(place).score_to_beat
}

// Removes one of the player's hills, with its walls and its best.
pub fn Diary.remove(edit self, place: Place) {
  claim every hill: Place {
    if hill == place and place.is_made() {
      not @has(hill) and @entry(hill) == Entry {}
    } else {
      @has(hill) == old @has(hill) and @entry(hill) == old @entry(hill)
    }
  }

  claim @place == if @has(old @place) { old @place } else { :home_paddock }

  if not place.is_made() { return }
  if @place == place { @place = :home_paddock }
  @entries.retain((hill, _) => hill != place)
}

spec fn only_draft_differs(a: Diary, b: Diary) -> Bool {
  a.place == b.place and identical(a.entries, b.entries)
}

// This replaces any draft that there is.
pub fn Diary.keep_draft(edit self, draft: Draft) {
  claim @draft == draft and only_draft_differs(self, old self)

  @draft = draft
}

pub fn Diary.open_draft(edit self) {
  claim if @draft is some(draft) { draft.is_open }
  claim only_draft_differs(self, old self)

  if edit @draft is some(draft) { draft.is_open = true }
}

pub fn Diary.redraft(edit self, fold: Fold) {
  claim only_draft_differs(self, old self)
  claim match old @draft {
    some(was) => @draft?.plan == plan_of(was.plan.title, fold)
    none => @draft is none
  }

  if edit @draft is some(draft) { draft.plan = plan_of(draft.plan.title, fold) }
}

pub fn Diary.retitle(edit self, title: Str) {
  claim only_draft_differs(self, old self)
  claim match old @draft {
    some(was) => @draft?.plan == Plan { ..was.plan, title }
    none => @draft is none
  }

  if edit @draft is some(draft) { draft.plan.title = title }
}

// Makes the draft a new hill, and goes to it. It's false if that can't be done.
pub fn Diary.finish(edit self) -> Bool {
  claim result == (old @finished_draft() is not none and old @has_room())
  claim if not result { identical(self, old self) }
  claim if result {
    @draft is none
      and @place is :made(made, _)
      and old @finished_draft() == made
      and @made_hills() == old @made_hills() + [@place]
      and @entry(@place) == Entry {}
  }

  claim every hill: Place { @entry(hill) == old @entry(hill) }

  made = @finished_draft() else return false
  if not @add(made) { return false }
  @draft = none
  true
}

fn Diary.finished_draft(self) -> Made? {
  plan = (try @draft).plan
  finished(plan.title, try plan.fold())
}
