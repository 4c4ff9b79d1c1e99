import ./salvage { read_whole }
import ./samples { made_nook, stars_on }
import ../rules/helpers { at, first_fold, middle_fold, small_fold, wide_fold }
import ../rules/wall { Section }

test "a best fold is replaced only by a better one that's sound" {
  var diary = Diary {}
  place = Place.home_paddock
  offers = [
    first_fold[..2],
    first_fold[..],
    place.original_fold().walls[..],
    first_fold[..],
    first_fold[..2],
  ]
  var bests = List<Int?>()
  for walls in offers {
    diary.keep_if_best(place, walls)
    bests.push(score_of(place, diary.entry(place).best_walls))
  }

  expect bests == [none, 52, 68, 68, 68]
  expect diary.entry(:mire_foot) == Entry {}
}

test "a fold that ties the best doesn't replace it, and no hill's record touches another's" {
  var diary = Diary {}
  diary.keep_if_best(:mire_foot, Place.mire_foot.original_fold().walls)
  diary.keep_walls(:home_paddock, first_fold[..1])
  diary.keep_if_best(:home_paddock, first_fold)
  diary.keep_if_best(:home_paddock, first_fold.reversed())
  expect diary.entry(:home_paddock) == Entry { walls: first_fold[..1], best_walls: first_fold }
  expect score_of(:mire_foot, diary.entry(:mire_foot).best_walls) == 148
}

test "there's room for thirty hills, oldest first, and one of them can still be received" {
  var diary = Diary {}
  for number in 1..=31 {
    expect diary.add(made_nook(wide_fold, "{number}")) == (number <= 30)
  }

  expect diary.receive(made_nook(small_fold, "7")) is :no_room and diary.place.title() == "30"
  expect diary.receive(made_nook(wide_fold.reversed(), "2")) is :opened
    and diary.place.title() == "2"
  diary.remove(copy diary.place)
  expect diary.place == :home_paddock and diary.add(made_nook(wide_fold, "31"))
  expect diary.made_hills().map(hill => "{hill.title()}")
    == List.filled_by(31, index => "{index + 1}").filter(title => title != "2")
}

test "a hill that's finished twice is two hills, and its link opens the older" {
  var diary = Diary {}
  expect diary.add(made_nook(wide_fold))
  first = copy diary.place
  diary.keep_if_best(first, small_fold)
  expect diary.add(made_nook(wide_fold)) and diary.entry(diary.place) == Entry {}
  expect diary.receive(made_nook(wide_fold)) is :opened and diary.place == first
  expect diary.made_hills().size == 2 and diary.entry(first).best_walls == small_fold
}

test "playing on a hill that has been removed doesn't bring it back" {
  var diary = Diary {}
  gone = Place.made(made_nook(wide_fold), 0)
  diary.go_to(gone)
  diary.keep_walls(gone, small_fold)
  diary.keep_if_best(gone, small_fold)
  expect diary == Diary {}
}

test "a link improves a hill whose sections it lists in another order" {
  var diary = Diary {}
  plan = Plan { ..made_nook(wide_fold).plan, sections: [:corner, :rod, :stub] }
  link = Made.from_plan(plan) else panic("it can be finished")
  expect diary.add(made_nook(small_fold)) and diary.receive(link) == :improved(from: 7, to: 14)
  expect diary.receive(link) is :opened and diary.made_hills().size == 1
}

test "a link with other ewes or other sections improves nothing" {
  var diary = Diary {}
  wide = made_nook(wide_fold).plan
  plan = each(Plan { ..wide, ewes: [at("C3"), at("C2")] }, Plan { ..wide, sections: Section.all })
  link = Made.from_plan(plan) else panic("it can be finished")
  expect diary.add(made_nook(small_fold)) and diary.receive(link) is :opened
  expect diary.made_hills().map(hill => diary.yardstick(hill).score_to_beat) == [7, 14]
}

// The scores of these folds on Little Nook, and the stars that they set, were worked by hand.
table NookFold    | score: Int | second: Int | third: Int {
  small           | 7          | 5           | 7
  small_with_stub | 7          | 5           | 7
  middle          | 11         | 8           | 10
  wide            | 14         | 10          | 13
}

table walls_of(fold: NookFold) -> List<Wall> {
  :small           => small_fold
  :small_with_stub => small_fold + [Wall { section: :stub, at: at("F5") }]
  :middle          => middle_fold
  :wide            => wide_fold
}

type Step = open(NookFold) | finish(NookFold) | play(NookFold) | remove_oldest
type Steps = List<Step> where it.size <= 10

// `stars` is the most that the player has ever been shown there.
data ModelHill { makers: NookFold, best: Int? = none, stars: Int = 0 }

fn stars_against(makers: NookFold, score: Int) -> Int {
  if score >= makers.third { 3 } else if score >= makers.second { 2 } else { 1 }
}

test "opening links, finishing and playing agree with a plain list of hills" (steps: Steps) {
  set_time_limit(120s)
  var diary = Diary {}, model = List<ModelHill>(), playing: Int? = none
  for step in steps {
    match step {
      :open(fold) => {
        receipt = diary.receive(made_nook(walls_of(fold)))
        playing = model.find_where(hill => hill.makers == fold)
        if playing is none
            and model.find_where(hill => hill.makers.score < fold.score) is some(index) {
          expect receipt == :improved(from: model[index].makers.score, to: fold.score)
          (model[index].makers, playing) = (fold, index)
        } else {
          expect receipt is :opened
          if playing is none {
            playing = model.size
            model.push(ModelHill { makers: fold })
          }
        }
      }
      :finish(fold) => {
        expect diary.add(made_nook(walls_of(fold)))
        playing = model.size
        model.push(ModelHill { makers: fold })
      }
      :play(fold) => if playing is some(index) {
        diary.keep_if_best(copy diary.place, walls_of(fold))
        edit hill = model[index]
        hill.best = max(hill.best else 0, fold.score)
        hill.stars = max(hill.stars, stars_against(hill.makers, fold.score))
      }
      :remove_oldest => if diary.made_hills().first() is some(oldest) {
        diary.remove(oldest)
        model.remove(0)
        playing = if playing is some(index) and index > 0 { some(index - 1) } else { none }
      }
    }

    hills = diary.made_hills()
    expect hills.size == model.size and hills.find(diary.place) == playing
    for index, hill in hills {
      best = score_of(hill, diary.entry(hill).best_walls)
      expect diary.made(hill) == made_nook(walls_of(model[index].makers))
        and best == model[index].best
      expect stars_on(diary, hill) == model[index].stars
    }
  }

  expect read_whole(json.encode(diary)) == diary
}
