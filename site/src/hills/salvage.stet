// Reads saved text a piece at a time, so that damage costs only the piece that it's in.
import json
import ./diary { Diary, Draft, score_of }
import ./made { Made }
import ./place { Place, the_eight }
import ./plan { Plan }
import ./yardstick { KeptStars, Widening, makers_score, remade, suits, targets_for, yardstick_of }
import ../rules/hill { Ground }
import ../rules/square { Square }
import ../rules/wall { Section, Wall }

// This is none if the text is damaged. Decoding doesn't notice a field that has gone, or a wall
// that has strayed, so the text must also be just what salvaging it would save.
pub fn read_whole(text: Str) -> Diary? {
  diary = json.decode_saved<Diary>(text) catch _ { return none }
  if json.equals(json.encode(salvage(text)), text) { diary } else { none }
}

pub fn salvage(text: Str) -> Diary {
  // A repeated name or a deep nest spoils only the piece that has it.
  options = json.Options { allow_duplicates: true, keep_deeper_raw: true }
  doc = json.parse_with(text, options) catch _ { return Diary() }
  playing = read_place(doc.at("place")) else Place.home_paddock
  var diary = diary_of(playing, read_each(doc.at("entries"), read_record))
  if read_plan(doc.at("draft").at("plan")) is some(plan) {
    diary.keep_draft(Draft { plan, is_open: doc.at("draft").at("is_open").as_bool() == true })
  }

  diary
}

// The walls of a record that can be read, and can stand on the hill that it names.
type Record {
  place: Place,
  walls: List<Wall>,
  best_walls: List<Wall>,
  has_misfits: Bool,
  widening: Widening?,
}
  claim suits(@place, @widening)

fn read_each<T>(list: json.Node, read: fn(json.Node) -> T?) -> List<T> {
  (list.as_list() else json.no_items).filter_map(read)
}

fn read_place(node: json.Node) -> Place? {
  if node.as_text() is some(name) { return the_eight.first_where(place => place.name == name) }
  parts = node.at("made")
  made = try Made.from_plan(try read_plan(parts.item(0)))
  :made(made, try parts.item(1).as_int())
}

// A plan can do without a wall, but not without any other part.
fn read_plan(node: json.Node) -> Plan? {
  plan = (Plan {
    title: node.at("title").text(),
    ground: node.at("ground").decode<List<List<Ground>>>(),
    ewes: node.at("ewes").decode<List<Square>>(),
    sections: node.at("sections").decode<List<Section>>(),
    walls: read_each(node.at("walls"), read_wall),
  }) catch _ {
    return none
  }

  Plan { ..plan, walls: (try plan.fold()).walls }
}

fn read_record(pair: json.Node) -> Record? {
  place = try read_place(pair.item(0))
  standing = read_each(pair.item(1).at("walls"), read_wall)
  best = read_each(pair.item(1).at("best_walls"), read_wall)
  (walls, best_walls) = (place.fold_of(standing).walls, place.fold_of(best).walls)
  widening = read_widening(pair.item(1).at("widening"), place, best_walls)
  Record {
    place,
    walls,
    best_walls,
    has_misfits: walls != standing or best_walls != best,
    widening,
  }
}

// Only its walls are read, since the rest is the hill's own.
fn read_widening(node: json.Node, place: Place, best_walls: [Wall]) -> Widening? {
  written = read_each(node.at("made").at("walls"), read_wall)
  if written.is_empty() { return none }
  made = try remade(place, place.fold_of(written).walls)
  (first, now) = (place.original_score(), makers_score(place, made))
  if now <= first { return none }
  best = score_of(place, best_walls) else return Widening { made, kept_stars: KeptStars {} }

  // A star was won by the best fold or a narrower one, against a maker's fold between those two.
  (least, most, kept) = (targets_for(first), targets_for(now), node.at("kept_stars"))
  kept_stars = KeptStars {
    second: read_between(kept.at("second"), least[1], min(most[1], best)),
    third: read_between(kept.at("third"), least[2], min(most[2], best)),
  }

  Widening { made, kept_stars }
}

fn read_between(node: json.Node, least: Int, most: Int) -> Int? {
  number = try node.as_int()
  if least <= number <= most { number } else { none }
}

fn read_wall(node: json.Node) -> Wall? {
  // A misspelt name mustn't be skipped, or its field's default would stand the wall another way.
  has_pose = node.get("turns") is not none and node.get("is_flipped") is not none
  node.decode_strict<Wall>(ignores_unknown_names: has_pose) catch _ { return none }
}

// Damage can give one record another hill's name. A hill's own record is likely to be the one that
// suits it, and failing that, the one with more to lose.
fn Record.likelihood(self) -> (Bool, Int) {
  has_false_best = not @best_walls.is_empty() and score_of(@place, @best_walls) is none
  (not @has_misfits and not has_false_best, @walls.size + @best_walls.size)
}

fn standing_on(hill: Place, records: [Record]) -> List<Wall> {
  claim gets_its_own_walls(hill, records, result)

  match records.filter(record => record.place == hill) {
    [only] => only.walls
    rivals => rivals.max_by(record => record.likelihood())?.walls else []
  }
}

// If two records name a hill, neither costs the other its wider fold or its stars.
fn widening_on(hill: Place, records: [Record]) -> Widening? {
  rivals = records.filter(record => record.place == hill)
  if rivals is [only] { return only.widening }
  widest =
    try rivals.filter_map(record => record.widening).max_by(it => makers_score(hill, it.made))
  won = rivals.map(it => yardstick_of(hill, it.widening).won_by(score_of(hill, it.best_walls)))
  Widening {
    ..widest,
    kept_stars: try won.max_by(it => (it.third is not none, it.second is not none)),
  }
}

// Unless two records name a hill, its walls owe nothing to any record but its own.
spec fn gets_its_own_walls(hill: Place, records: [Record], walls: [Wall]) -> Bool {
  match records.filter(record => record.place == hill) {
    [] => walls.is_empty()
    [only] => walls == only.walls
    else => true
  }
}

fn diary_of(playing: Place, records: [Record]) -> Diary {
  claim result.place == if result.has(playing) { playing } else { :home_paddock }
  claim every hill: Place {
    result.has(hill) == (not hill.is_made() or any record in records { record.place == hill })
  }

  claim every hill: Place { gets_its_own_walls(hill, records, result.entry(hill).walls) }

  // No record can cost another its best score, even one that has taken its hill's name.
  claim every record in records {
    if score_of(record.place, record.best_walls) is some(score) {
      score_of(record.place, result.entry(record.place).best_walls) is some(kept) and kept >= score
    }
  }

  // A best fold is sound, and comes from a record that names its hill.
  claim every hill: Place {
    result.entry(hill).best_walls.is_empty()
      or (score_of(hill, result.entry(hill).best_walls) is not none and any record in records {
        record.place == hill and record.best_walls == result.entry(hill).best_walls
      })
  }

  var diary = Diary()
  hills = Set.of(records.map(record => record.place)).keys()
  prove every hill: Place {
    hills.has(hill) == any record in records { record.place == hill }
  }

  for index, hill in hills {
    invariant every done in hills[..index] {
      gets_its_own_walls(done, records, diary.entry(done).walls)
    }

    invariant every other: Place {
      diary.has(other) == (not other.is_made() or hills[..index].has(other))
    }

    invariant every other: Place { hills.has(other) or diary.entry(other).walls.is_empty() }

    diary.put_on_list(hill, widening: widening_on(hill, records))
    diary.keep_walls(hill, standing_on(hill, records))
  }

  for index, record in records {
    invariant every hill: Place { diary.has(hill) == (not hill.is_made() or hills.has(hill)) }
    invariant every done in records[..index] {
      if score_of(done.place, done.best_walls) is some(score) {
        score_of(done.place, diary.entry(done.place).best_walls) is some(kept) and kept >= score
      }
    }

    invariant every hill: Place { gets_its_own_walls(hill, records, diary.entry(hill).walls) }

    diary.keep_if_best(record.place, record.best_walls)
  }

  diary.go_to(playing)
  diary
}
