// A player's hill as it's written down, whether it's a draft, is finished, or has come in a link.
import json { Json }
import ../rules/drafting { is_within_limits }
import ../rules/fold { Fold, fold_on, uses_only_its_sections }
import ../rules/hill { Ground, Hill }
import ../rules/square { Square }
import ../rules/wall { Section, Wall }

// Nothing about a plan has been checked.
pub data Plan is Json {
  title: Text,
  ground: List<List<Ground>>,
  ewes: List<Square>,
  sections: List<Section>,
  walls: List<Wall>,
}

pub fn plan_of(title: Str, fold: Fold) -> Plan {
  hill = fold.hill
  Plan { title, ground: hill.rows(), ewes: hill.ewes, sections: hill.sections, walls: fold.walls }
}

pub fn thin_grass(width: Int, height: Int) -> Plan {
  ground = List.filled(height, List.filled(width, Ground.thin))
  Plan { title: "", ground, ewes: [], sections: Section.all, walls: [] }
}

// This is none unless the hill could have been drafted. Walls that can't stand are left out.
pub fn Plan.fold(self) -> Fold? {
  claim if result is some(fold) {
    is_within_limits(fold.hill) and fold.hill.ewes == @ewes and fold.hill.sections == @sections
  }

  hill = try Hill.from_rows(@ground, @ewes, @sections)
  if is_within_limits(hill) { fold_on(hill, @walls) } else { none }
}

// Writing a draft down loses nothing.
pub proof fn is_rebuilt_as_it_was(title: Str, fold: Fold) {
  require is_within_limits(fold.hill) and uses_only_its_sections(fold)
  claim if plan_of(title, fold) returns plan {
    if plan.fold() returns rebuilt { rebuilt == fold }
  }
}

// Whether nothing that a player can see tells the two apart. So the order of the lists doesn't
// count, and nor does a turn that leaves a wall on the same squares.
pub fn Plan.is_same_as(self, other: Plan) -> Bool {
  claim if self == other { result }
  claim if result { @title == other.title and @ground == other.ground }

  @has_same_hill_as(other) and have_same_items(stones_of(@walls), stones_of(other.walls))
}

// Whether the two differ in nothing but their walls.
pub fn Plan.has_same_hill_as(self, other: Plan) -> Bool {
  claim result
    == (@title == other.title
      and @ground == other.ground
      and (every square: Square { @ewes.has(square) == other.ewes.has(square) })
      and every section: Section { @sections.has(section) == other.sections.has(section) })

  @title == other.title
    and @ground == other.ground
    and have_same_items(@ewes, other.ewes)
    and have_same_items(@sections, other.sections)
}

fn stones_of(walls: [Wall]) -> List<(Section, Square)> {
  walls.flat_map(wall => wall.squares().map(square => (wall.section, square)))
}

fn have_same_items<T: Equal>(these: [T], those: [T]) -> Bool {
  these.all(item => those.has(item)) and those.all(item => these.has(item))
}
