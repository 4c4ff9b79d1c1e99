import ../rules/helpers { at }
import ../rules/routes { explore }
import ../rules/square { Square }

test "the old shepherd's scores are those that a separate program counted" {
  expect the_eight.map(place => place.original_score()) == [68, 98, 148, 216, 202, 162, 164, 133]
}

test "all of the old shepherd's walls fit, and after three lessons there are a dozen" {
  expect the_eight.map(place => place.original_fold().walls.size) == [4, 7, 10, 12, 12, 12, 12, 12]
}

test "a bare hill leaks" {
  expect inspect(each(the_eight).fold_of([])).verdict is :leaky(_)
}

test "walls that don't belong on a hill are left out" {
  rod = Wall { section: :rod, at: at("E8") }
  not_given = Wall { section: :stub, at: at("J1") }
  on_the_rod = Wall { section: :elbow, at: at("E8") }
  far_away = Wall { section: :crook, at: Square { x: Int.max_value(), y: 0 } }
  expect Place.home_paddock.fold_of([rod, not_given, on_the_rod, far_away]).walls == [rod]
}

test "whichever section is missing from an old fold, a wall could stand on every gap" {
  (place, missing) =
    each(the_eight.flat_map(it => it.original_fold().walls.map(wall => (it, wall))))
  var fold = place.original_fold()
  fold.remove(missing.section)
  :leaky(leaks) = inspect(fold).verdict else panic("it should leak")
  marked = leaks.flat_map(leak => leak.gap)
  expect marked.all(square => fold.obstacle_on(square, missing.section) is none)
  expect marked.size <= missing.squares().size
}

test "filling the gap that Mire Foot's Stair leaves closes the fold, with the bog inside" {
  var fold = Place.mire_foot.original_fold()
  fold.remove(:stair)
  :leaky([leak]) = inspect(fold).verdict else panic("it should have one leak")
  open = Set.of(fold.open_ground().keys().filter(square => not leak.gap.has(square)))
  reach = explore(open, fold.hill.ewes).keys()
  expect not reach.any(square => fold.hill.is_edge(square))
  expect reach.any(square => fold.hill.is_made_of(square, :bog))
}
