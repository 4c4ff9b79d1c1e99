test "stars come at seven and nine tenths of the old score, rounded up" {
  stars =
    [4, 47, 48, 61, 62, 70].map(score => targets_met(score, Place.home_paddock.original_score()))
  expect stars == [1, 1, 2, 2, 3, 3]
}

// A maker's 7 puts the stars at 5 and 7, his 11 at 8 and 10, and his 14 at 10 and 13.
fn stars_at(yardstick: Yardstick, scores: [Int]) -> List<Int> {
  scores.map(score => yardstick.stars_for(score))
}

test "a star that was won is kept from the score that won it, and the rest go by the wider fold" {
  kept = Yardstick { score_to_beat: 7 }.won_by(6)
  expect kept == KeptStars { second: 5 }
  expect stars_at(Yardstick { score_to_beat: 14, kept }, [4, 5, 7, 12, 13]) == [1, 2, 2, 2, 3]
}

test "stars that were won against different folds are all kept" {
  middle = Yardstick { score_to_beat: 11, kept: Yardstick { score_to_beat: 7 }.won_by(6) }
  wide = Yardstick { score_to_beat: 14, kept: middle.won_by(10) }
  expect stars_at(wide, [4, 5, 9, 10]) == [1, 2, 2, 3]
}

test "with no best, or one that won only the first star, nothing is kept" {
  expect Yardstick { score_to_beat: 7 }.won_by(each(none, some(4))) == KeptStars {}
}
