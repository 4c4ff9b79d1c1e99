import ../rules/helpers { at }

const modest: List<Wall> = [
  Wall { section: :rod, at: at("G4"), turns: 1 },
  Wall { section: :corner, at: at("G8"), is_flipped: true },
  Wall { section: :crook, at: at("C8") },
]

test "a best fold is replaced only by a better one that's sound" {
  var diary = Diary {}
  place = Place.home_paddock
  offers = [modest[..2], modest[..], place.old_fold().walls[..], modest[..], modest[..2]]
  var bests = List<Int?>()
  for walls in offers {
    diary.keep_if_best(place, walls)
    bests.push(score_of(place, diary.entry(place).best_walls))
  }

  expect bests == [none, 52, 68, 68, 68]
  expect diary.entry(:mire_foot) == Entry {}
}

test "a fold that ties the best doesn't replace it, and no hill's record touches another's" {
  var diary = Diary {}
  diary.keep_if_best(:mire_foot, Place.mire_foot.old_fold().walls)
  diary.keep_walls(:home_paddock, modest[..1])
  diary.keep_if_best(:home_paddock, modest)
  diary.keep_if_best(:home_paddock, modest.reversed())
  expect diary.entry(:home_paddock) == Entry { walls: modest[..1], best_walls: modest }
  expect score_of(:mire_foot, diary.entry(:mire_foot).best_walls) == 148
}
