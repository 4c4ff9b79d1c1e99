// A hill that a player has finished.
import unicode
import ./plan { Plan, plan_of }
import ../rules/drafting { is_within_limits }
import ../rules/fold { Fold }
import ../rules/verdict { is_sound, would_pass }

pub const longest_title = 30

// There's no way to get one, even from a link or a save, that couldn't have been finished.
pub type Made { pub readonly plan: Plan }
  claim could_be_finished(@plan)

// It's saved as its plan.
pub Made is StandIn {
  fn stand_in(self) -> Plan { copy @plan }

  fn from_stand_in(take plan: Plan) -> Made? { Made.from_plan(plan) }
}

fn could_be_finished(plan: Plan) -> Bool {
  fold = plan.fold() else return false
  plan.title == unicode.trim(plan.title)
    and fold.walls == plan.walls
    and lacks_of(plan.title, fold, has_passed: would_pass(fold)).is_empty()
}

pub fn Made.from_plan(plan: Plan) -> Made? {
  claim if result is some(made) { made.plan == plan } else { not could_be_finished(plan) }

  if could_be_finished(plan) { Made { plan } } else { none }
}

pub fn finished(title: Str, fold: Fold) -> Made? {
  claim if result is some(made) {
    made.plan.title == unicode.trim(title) and made.plan.walls == fold.walls
  }

  Made.from_plan(plan_of(unicode.trim(title), fold))
}

pub type Lack = title | shorter_title | ewe | need_of_walls | pass

// What keeps a draft from being finished. `has_passed` is whether the dog has passed this fold.
pub fn lacks_of(title: Str, fold: Fold, has_passed: Bool) -> List<Lack> {
  claim result.is_empty()
    == (1 <= unicode.trim(title).char_count() <= 30
      and fold.hill.ewes.size > 0
      and has_passed
      and not would_pass(Fold(fold.hill)))

  var lacks = List<Lack>()
  length = unicode.trim(title).char_count()
  if length == 0 { lacks.push(:title) }
  if length > longest_title { lacks.push(:shorter_title) }
  if fold.hill.ewes.is_empty() {
    lacks.push(:ewe)
  } else if would_pass(Fold(fold.hill)) {
    lacks.push(:need_of_walls)
  } else if not has_passed {
    lacks.push(:pass)
  }

  lacks
}

// The maker's fold.
pub fn Made.fold(self) -> Fold {
  // The hill can be won, with its own sections and not without them.
  claim result.hill.ewes.size > 0 and is_sound(result.hill, result.open_ground())
  claim result.walls == @plan.walls and result.hill.sections == @plan.sections
  claim every wall in result.walls { @plan.sections.has(wall.section) }
  claim not would_pass(Fold(result.hill))
  claim is_within_limits(result.hill) and 1 <= @plan.title.char_count() <= 30

  @plan.fold() else panic("a finished hill has a fold")
}
