import ./samples { made_nook }
import ../rules/drafting { painted }
import ../rules/fold { fold_on }
import ../rules/helpers { at, nook, small_fold, wide_fold }
import ../rules/hill { Ground }
import ../rules/square { Square }
import ../rules/wall { Wall }

test "a title is trimmed, and then has 1 to 30 characters" {
  fold = fold_on(nook(), wide_fold)
  expect finished("\u{a0} {"ŷ".repeat(30)} ", fold)?.plan.title == "ŷ".repeat(30)
  (title, lack) = each<(Text, Lack)>((" \u{a0}", :title), ("a".repeat(31), :shorter_title))
  expect lacks_of(title, fold, has_passed: true) == [lack] and finished(title, fold) is none
}

test "a draft lacks a ewe before it lacks the dog's pass" {
  fold = fold_on(nook(), wide_fold)
  expect lacks_of("", fold, has_passed: false) == [:title, :pass]
  expect lacks_of("A", painted(fold, [at("C3")], :bog), has_passed: false) == [:ewe]
}

test "a hill that's sound with no walls can't be finished, but one that's only closed can" {
  ringed = painted(Fold(nook()), small_fold[0].squares(), :boulder).hill
  expect finished("A", fold_on(ringed, [Wall { section: :stub, at: at("F5") }])) is none
  boggy =
    nook().painted(wide_fold.flat_map(wall => wall.squares()), :boulder).painted([at("D4")], :bog)
  screen = [Wall { section: :stub, at: at("B4") }, Wall { section: :elbow, at: at("D3"), turns: 3 }]
  hill = boggy.with_ewes([at("C2")]).with_sections([:stub, :elbow])
  expect finished("A", fold_on(hill, screen)) is not none
}

test "a plan that's wrong in any one way couldn't have been finished" {
  plan = made_nook(wide_fold).plan
  grass = List.filled(12, Ground.thin)
  spoiled = each(
    Plan { ..plan, title: " Little Nook" },
    Plan { ..plan, ground: [] },
    Plan { ..plan, ground: plan.ground + [grass] },
    Plan { ..plan, ground: plan.ground.map(row => row + grass) },
    Plan { ..plan, ground: plan.ground + List.filled(8, plan.ground[5]) },
    Plan { ..plan, ground: plan.ground[..5], walls: small_fold },
    Plan { ..plan, ewes: [] },
    Plan { ..plan, ewes: [at("C3"), at("C3")] },
    Plan { ..plan, ewes: [at("B2")] },
    Plan { ..plan, ewes: [Square { x: Int.max_value(), y: 1 }] },
    Plan { ..plan, ewes: "C2 D2 B3 C3 D3 B4 C4".words().list().map(name => at(name)) },
    Plan { ..plan, sections: [:stub, :corner] },
    Plan { ..plan, sections: [:stub, :rod, :rod, :corner] },
    Plan { ..plan, walls: wide_fold[..2] },
    Plan { ..plan, walls: wide_fold + wide_fold[2..] },
    Plan { ..plan, walls: small_fold + [Wall { section: :stub, at: at("A1") }] },
  )

  expect Made.from_plan(spoiled) is none
}
