import ../rules/helpers { at }

const modest: List<Wall> = [
  Wall { section: :rod, at: at("G4"), turns: 1 },
  Wall { section: :corner, at: at("G8"), is_flipped: true },
  Wall { section: :crook, at: at("C8") },
]

test "a best fold is replaced only by a better one that's sound" {
  var diary = Diary {}
  place = Place.home_paddock
  offers = [modest[..2], modest[..], place.old_fold().walls[..], modest[..], modest[..2]]
  var bests = List<Int?>()
  for walls in offers {
    diary.keep_if_best(place, walls)
    bests.push(score_of(place, diary.entry(place).best_walls))
  }

  expect bests == [none, 52, 68, 68, 68]
  expect diary.entry(:mire_foot) == Entry {}
}
