import ./helpers { at, names, nook, wide_fold }

fn standing(fold: Fold) -> List<Section> { fold.walls.map(wall => wall.section) }

test "grass goes under a ewe or a wall, and anything else displaces them" {
  paint = each(Ground.all)
  fold = painted(fold_on(nook(), wide_fold), [at("C3"), at("D3"), at("E3"), at("H3")], paint)
  expect ["B3", "C3", "D3", "E3", "H3"].map(name => fold.hill.ground.get(at(name)))
    == [some(:thin), paint, paint, paint, none]
  if paint is :thin | :fair | :lush {
    expect names(fold.hill.ewes) == "C3" and fold.walls == wide_fold
  } else {
    expect fold.hill.ewes.is_empty() and standing(fold) == [:rod, :stub]
  }
}

test "a ewe displaces a wall, and is refused on the edge, off the grass, or as a seventh" {
  var fold = fold_on(nook(), wide_fold)
  for name in "G4 B2 F2 C2 D2 B3 B4 C4".words() { fold = with_ewe_toggled(fold, at(name)) }
  expect names(fold.hill.ewes) == "C3 F2 C2 D2 B3 B4" and standing(fold) == [:corner, :stub]
  expect ["G4", "B2", "C4"].filter_map(name => refusal_of_ewe(fold.hill, at(name)))
    == [:on_the_edge, :not_grass, :flock_is_full]
  expect names(with_ewe_toggled(fold, at("C2")).hill.ewes) == "C3 F2 D2 B3 B4"
}

test "a section that's given up takes its wall along, and the last one stays" {
  var fold = fold_on(nook(), wide_fold)
  for section in [Section.rod, :stub, :corner] { fold = with_section_toggled(fold, section) }
  expect fold.hill.sections == [:corner] and standing(fold) == [:corner]
  fold = with_section_toggled(fold, :rod)
  expect fold.hill.sections == [:rod, :corner] and standing(fold) == [:corner]
}
