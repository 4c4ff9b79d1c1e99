// Some hills of a player's own, saved text as the game writes it, and a way to damage it.
import ./diary { Diary, score_of }
import ./made { Made, finished }
import ./place { Place }
import ./salvage { salvage }
import ./yardstick { KeptStars, Widening, stars_for_best }
import ../rules/fold { fold_on }
import ../rules/helpers { nook, small_fold, wide_fold }
import ../rules/wall { Wall }

pub fn made_nook(walls: [Wall], title: Str = "Little Nook") -> Made {
  finished(title, fold_on(nook(), walls)) else panic("it can be finished")
}

// These are written out, so that what has been saved goes on being read.
const three_walls = `[{"section":"rod","at":{"x":6,"y":3},"turns":1,"is_flipped":false},`
  + `{"section":"corner","at":{"x":6,"y":7},"turns":0,"is_flipped":true},`
  + `{"section":"crook","at":{"x":2,"y":7},"turns":0,"is_flipped":false}]`

const two_walls = `[{"section":"rod","at":{"x":15,"y":5},"turns":0,"is_flipped":false},`
  + `{"section":"stub","at":{"x":9,"y":3},"turns":0,"is_flipped":false}]`

pub const home_record =
  `["home_paddock",{"walls":` + three_walls + `,"best_walls":` + three_walls + "}]"

pub const raven_record = `["raven_scar",{"walls":` + two_walls + `,"best_walls":[]}]`

// The first fold is standing and is the best on Home Paddock, and Raven Scar is being played.
pub const whole_save = `{"place":"raven_scar","entries":[` + home_record + "," + raven_record + "]}"

// That save with two Little Nooks. The first has the wide fold as its maker's, and the small one
// standing as its best. The second is the other way round, and is being played.
pub fn with_two_nooks() -> Diary {
  var diary = salvage(whole_save)
  for (makers, players) in [(wide_fold, small_fold), (small_fold, wide_fold)] {
    _ = diary.add(made_nook(makers))
    place = copy diary.place
    diary.keep_walls(place, players)
    diary.keep_if_best(place, players)
  }

  diary
}

// That save with a Little Nook on which the small fold won three stars, before its maker's fold
// went from that one to the wide one.
pub fn with_widened_nook() -> Diary {
  var diary = salvage(whole_save)
  place = Place.made(made_nook(small_fold), 0)
  diary.put_on_list(place, widening: Widening {
    made: made_nook(wide_fold),
    kept_stars: KeptStars { second: 5, third: 7 },
  })

  diary.go_to(place)
  diary.keep_walls(place, small_fold)
  diary.keep_if_best(place, small_fold)
  diary
}

pub fn with_thirty_hills() -> Diary {
  var diary = Diary()
  for number in 1..=30 { _ = diary.add(made_nook(wide_fold, "Nook {number}")) }
  diary
}

pub fn stars_on(diary: Diary, hill: Place) -> Int {
  stars_for_best(score_of(hill, diary.entry(hill).best_walls), () => diary.yardstick(hill))
}

const word_bytes = ascii_set_where(c => c is 'a'..='z' | '0'..='9' | '_')

// Every way to change one word in quotes to one of `names`, or one bare word to one of `values`.
pub fn with_a_word_changed(text: Str, names: [Str], values: [Str]) -> List<Text> {
  var changed = List<Text>()
  for start in 1..text.size {
    if word_bytes.has(text[start - 1]) or not word_bytes.has(text[start]) { continue }
    end = text.bytes.skip(start, word_bytes)
    for word in if text[start - 1] == '"' { names } else { values } {
      if word != text[start..end] { changed.push("{text[..start]}{word}{text[end..]}") }
    }
  }

  changed
}

expect with_a_word_changed(`{"x":12}`, ["x", "y"], ["7"]) == [`{"y":12}`, `{"x":7}`]
