import ./diary { Entry }
import ./samples {
  home_record, made_nook, raven_record, stars_on, whole_save, with_a_word_changed, with_two_nooks,
  with_widened_nook,
}
import ../rules/helpers { at, first_fold, middle_fold, small_fold, wide_fold }

const rod = Wall { section: :rod, at: at("P6") }
const stub = Wall { section: :stub, at: at("J4") }
const home = Entry { walls: first_fold, best_walls: first_fold }
const raven = Entry { walls: [rod, stub] }

test "a whole save is read as it was written, however it's spaced" {
  diary = read_whole(each(whole_save, json.pretty(whole_save))) else panic("it's whole")
  expect diary.place == :raven_scar
  expect diary.entry(:home_paddock) == home and diary.entry(:raven_scar) == raven
}

// `kept` has a bit for each of the old shepherd's walls, and is all of them if it's none.
data Play { hill: HillNumber, kept: u16?, sends_dog: Bool, removes: Bool }
type HillNumber = Int where 0 <= it < 10
type Plays = List<Play> where it.size <= 4

test "whatever the game saves is read back whole" (plays: Plays) {
  var diary = Diary()
  hills = the_eight + with_two_nooks().made_hills()
  for play in plays {
    var place = copy hills[play.hill]
    walls = place.original_fold().walls
      .filter(wall => { ((play.kept else 0xffff) >> Int(wall.section)) & 1 == 1 })
    if copy place is :made(made, _) {
      expect diary.receive(made) is not :no_room
      place = diary.place
    }

    diary.go_to(place)
    diary.keep_walls(place, walls)
    if play.sends_dog { diary.keep_if_best(place, walls) }
    if play.removes { diary.remove(place) }
  }

  expect read_whole(json.encode(diary)) == diary
}

test "no change to a word of one record touches the other, or earns a better score" {
  set_time_limit(120s)
  (record, other, entry) =
    each((home_record, Place.raven_scar, raven), (raven_record, Place.home_paddock, home))
  names = ["road", "stub", "crook", "y", "at", "walls", "best_walls", "home_paddock", "raven_scar"]
  values = ["0", "7", "-1", "1.5", "9223372036854775807", "1e999", "true", "null", "[]", `"7"`]
  for spoiled in with_a_word_changed(record, names, values + ["[".repeat(200) + "]".repeat(200)]) {
    diary = salvage(whole_save.replace(record, spoiled))
    expect diary.place == :raven_scar and diary.entry(other) == entry
    expect score_of(:home_paddock, diary.entry(:home_paddock).best_walls) is none | some(52)
    expect diary.entry(:raven_scar).best_walls.is_empty()
    expect read_whole(json.encode(diary)) == diary
  }
}

test "whichever word is spoiled, the text is known to be damaged" {
  for text in with_a_word_changed(whole_save, ["road"], ["99", "null"]) {
    expect read_whole(text) is none
  }
}

test "a wall that's spoiled in any way is left out, and its neighbor stands" {
  written = json.encode(rod)
  spoiled = with_a_word_changed(written, ["road", "y"], ["99", "null"]) + ["7", "null", "\{}"]
  text = whole_save.replace(written, each(spoiled))
  expect salvage(text).entry(:raven_scar) == Entry { walls: [stub] } and read_whole(text) is none
}

test "a wall with a field to spare, or without one that has a default, stands as it always has" {
  text = whole_save.replace(`"y":5},"turns":0`, each(`"y":5}`, `"y":5},"turns":0,"moss":1`))
  expect salvage(text).entry(:raven_scar) == raven and read_whole(text) is none
}

test "one list of a record can be lost without the other" {
  expect salvage(whole_save.replace(`"walls"`, `"wells"`)).entry(:home_paddock)
    == Entry { best_walls: first_fold }
  expect salvage(whole_save.replace(`"best_walls"`, `"best_wells"`)).entry(:home_paddock)
    == Entry { walls: first_fold }
}

test "a record that can't be read at all is left out" {
  text = whole_save.replace(home_record, each("7", "null", "[]", "\{}", `["home_paddock",7]`))
  expect salvage(text).entry(:home_paddock) == Entry {} and read_whole(text) is none
  expect salvage(text).entry(:raven_scar) == raven
}

test "a best fold that's sound without its lost wall is counted afresh" {
  // This Elbow stands inside the first fold, on two lush squares and a fair one.
  var diary = Diary()
  diary.keep_if_best(:home_paddock, first_fold + [Wall { section: :elbow, at: at("F3"), turns: 3 }])
  expect score_of(:home_paddock, diary.entry(:home_paddock).best_walls) == 43
  best_walls = salvage(json.encode(diary).replace("elbow", "elbo")).entry(:home_paddock).best_walls
  expect best_walls == first_fold and score_of(:home_paddock, best_walls) == 52
}

test "a best fold that leaks is damage, though each of its walls can be read" {
  text = whole_save.replace(`"x":6,"y":3`, `"x":10,"y":3`)
  expect salvage(text).entry(:home_paddock).best_walls.is_empty() and read_whole(text) is none
}

test "a hill keeps its own record when a finished hill's takes its name, before or after it" {
  (hill, other) = (each(the_eight), each(the_eight))
  if hill == other { return }
  own = Entry { walls: hill.original_fold().walls[..1] }
  stray = Entry { walls: other.original_fold().walls, best_walls: other.original_fold().walls }
  entries = if each(true, false) {
    [(hill, own), (hill, stray)]
  } else {
    [(hill, stray), (hill, own)]
  }

  text = json.fill(`{"place":"home_paddock","entries":?}`, entries[..])
  expect salvage(text).entry(hill) == own and read_whole(text) is none
}

test "text that can't be taken apart gives a new diary" {
  text = each("", "\{oops", "null", "[]", "\{}", whole_save[..whole_save.size - 1])
  expect salvage(text) == Diary() and read_whole(text) is none
}

test "no change to a word of a player's hill touches any other hill" {
  set_time_limit(120s)
  whole = with_two_nooks()
  [first, second] = whole.made_hills() else panic("there are two")
  (text, record) = (json.encode(whole), json.encode((first, whole.entry(first))))
  expect read_whole(text) == whole and text.contains(record)
  for spoiled in with_a_word_changed(record, ["road", "bog"], ["9223372036854775807", "null"]) {
    diary = salvage(text.replace(record, spoiled))
    expect diary.place == second and diary.entry(second) == whole.entry(second)
    expect diary.entry(:home_paddock) == home and diary.entry(:raven_scar) == raven
    expect diary.made_hills().all(hill => score_of(hill, hill.original_fold().walls) is not none)
  }
}

test "a hill whose maker's fold is sound without its lost wall is kept" {
  var diary = Diary()
  expect diary.add(made_nook(small_fold + [Wall { section: :stub, at: at("F5") }]))
  text = json.encode(diary).replace(`"section":"stub"`, `"section":"stab"`)
  expect salvage(text).made_hills() == [:made(made_nook(small_fold), 0)]
    and read_whole(text) is none
}

// The maker's score on a hill, and the stars that the player has there.
fn standing_of(diary: Diary, hill: Place) -> (Int, Int) {
  (diary.yardstick(hill).score_to_beat, stars_on(diary, hill))
}

test "damage to a wider fold or a kept star costs only that, and earns nothing" {
  whole = with_widened_nook()
  (word, spoiled, expected) = each(
    (`"section":"stub","at":{"x":1,"y":4}`, `"section":"stab","at":{"x":1,"y":4}`, (7, 3)),
    (`"made":{"title":"Little Nook"`, `"made":{"title":"Little Hook"`, (14, 3)),
    (`"third":7`, `"third":6`, (14, 2)),
    (`"third":7`, `"third":8`, (14, 2)),
    (`"second":5`, `"second":"5"`, (14, 3)),
    (`"kept_stars"`, `"kept_stairs"`, (14, 1)),
    (`"best_walls":[{"section":"corner"`, `"best_walls":[{"section":"coroner"`, (14, 0)),
  )

  text = json.encode(whole).replace(word, spoiled)
  diary = salvage(text)
  expect read_whole(text) is none and read_whole(json.encode(diary)) == diary
  expect standing_of(diary, whole.place) == expected
    and diary.entry(whole.place).walls == small_fold
}

test "a saved fold that's no wider than the one that a hill came with isn't its maker's" {
  var diary = Diary()
  hill = Place.made(made_nook(middle_fold), 0)
  diary.put_on_list(hill, widening: Widening {
    made: made_nook(each(small_fold, middle_fold)),
    kept_stars: KeptStars {},
  })

  expect standing_of(salvage(json.encode(diary)), hill) == (11, 0)
  expect read_whole(json.encode(diary)) is none
}

test "no change to a word of a wider fold touches anything else" {
  set_time_limit(120s)
  whole = with_widened_nook()
  (text, entry) = (json.encode(whole), whole.entry(whole.place))
  written = json.encode(entry.widening)
  expect read_whole(text) == whole and text.contains(written)
  for spoiled in with_a_word_changed(written, ["road"], ["0", "9223372036854775807", "null"]) {
    diary = salvage(text.replace(written, spoiled))
    expect Entry { ..diary.entry(whole.place), widening: entry.widening } == entry
    expect diary.entry(:home_paddock) == home and diary.entry(:raven_scar) == raven
    expect diary.made(whole.place) is not none and diary.yardstick(whole.place).score_to_beat >= 7
  }
}

test "a hill keeps its wider fold and its stars when its twin's record takes its name" {
  hill = Place.made(made_nook(small_fold), 0)
  widened = Entry { widening: Widening { made: made_nook(wide_fold), kept_stars: KeptStars {} } }

  played = Entry {
    best_walls: middle_fold,
    widening: each(none, some(Widening { made: made_nook(middle_fold), kept_stars: KeptStars {} })),
  }

  entries = each([(hill, widened), (hill, played)], [(hill, played), (hill, widened)])
  diary = salvage(json.fill(`{"place":"home_paddock","entries":?}`, entries[..]))
  expect standing_of(diary, hill) == (14, 3) and read_whole(json.encode(diary)) == diary
}

// Little Nook as the release before wider folds saved it, with the small fold as its maker's.
const corner = `[{"section":"corner","at":{"x":3,"y":3},"turns":0,"is_flipped":true}]`

const nook_name = `{"made":[{"title":"Little Nook","ground":[`
  + `["cliff","cliff","cliff","cliff","cliff","thin","thin"],`
  + `["cliff","spring","lush","lush","thin","thin","thin"],`
  + `["cliff","thin","lush","thin","thin","thin","thin"],`
  + `["cliff","thin","thin","thin","thin","thin","thin"],`
  + `["cliff","thin","thin","thin","thin","thin","thin"],`
  + `["thin","thin","thin","thin","thin","thin","thin"]],`
  + `"ewes":[{"x":2,"y":2}],"sections":["stub","rod","corner"],"walls":`
  + corner
  + "},0]}"

test "a hill that was saved before hills could be improved is read whole, and can be" {
  record = "[" + nook_name + `,{"walls":[],"best_walls":` + corner + "}]"
  text = `{"place":` + nook_name + `,"entries":[` + record + "]}"
  var diary = read_whole(text) else panic("it's whole")
  expect json.encode(diary) == text and standing_of(diary, diary.place) == (7, 3)
  expect diary.receive(made_nook(wide_fold)) == :improved(from: 7, to: 14)
  expect standing_of(diary, diary.place) == (14, 3) and read_whole(json.encode(diary)) == diary
}
