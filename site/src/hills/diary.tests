import ./samples { made_nook }
import ../rules/helpers { at, small_fold, wide_fold }

const modest: List<Wall> = [
  Wall { section: :rod, at: at("G4"), turns: 1 },
  Wall { section: :corner, at: at("G8"), is_flipped: true },
  Wall { section: :crook, at: at("C8") },
]

test "a best fold is replaced only by a better one that's sound" {
  var diary = Diary {}
  place = Place.home_paddock
  offers = [modest[..2], modest[..], place.old_fold().walls[..], modest[..], modest[..2]]
  var bests = List<Int?>()
  for walls in offers {
    diary.keep_if_best(place, walls)
    bests.push(score_of(place, diary.entry(place).best_walls))
  }

  expect bests == [none, 52, 68, 68, 68]
  expect diary.entry(:mire_foot) == Entry {}
}

test "a fold that ties the best doesn't replace it, and no hill's record touches another's" {
  var diary = Diary {}
  diary.keep_if_best(:mire_foot, Place.mire_foot.old_fold().walls)
  diary.keep_walls(:home_paddock, modest[..1])
  diary.keep_if_best(:home_paddock, modest)
  diary.keep_if_best(:home_paddock, modest.reversed())
  expect diary.entry(:home_paddock) == Entry { walls: modest[..1], best_walls: modest }
  expect score_of(:mire_foot, diary.entry(:mire_foot).best_walls) == 148
}

test "there's room for thirty hills, oldest first, and one of them can still be received" {
  var diary = Diary {}
  for number in 1..=31 {
    expect diary.add(made_nook(wide_fold, "{number}")) == (number <= 30)
  }

  expect not diary.receive(made_nook(small_fold, "7")) and diary.place.title() == "30"
  expect diary.receive(made_nook(wide_fold.reversed(), "2")) and diary.place.title() == "2"
  diary.remove(copy diary.place)
  expect diary.place == :home_paddock and diary.add(made_nook(wide_fold, "31"))
  expect diary.made_hills().map(hill => "{hill.title()}")
    == List.filled_by(31, index => "{index + 1}").filter(title => title != "2")
}

test "a hill that's finished twice is two hills, and its link opens the older" {
  var diary = Diary {}
  expect diary.add(made_nook(wide_fold))
  first = copy diary.place
  diary.keep_if_best(first, small_fold)
  expect diary.add(made_nook(wide_fold)) and diary.entry(diary.place) == Entry {}
  expect diary.receive(made_nook(wide_fold)) and diary.place == first
  expect diary.made_hills().size == 2 and diary.entry(first).best_walls == small_fold
}

test "playing on a hill that has been removed doesn't bring it back" {
  var diary = Diary {}
  gone = Place.made(made_nook(wide_fold), 0)
  diary.go_to(gone)
  diary.keep_walls(gone, small_fold)
  diary.keep_if_best(gone, small_fold)
  expect diary == Diary {}
}
