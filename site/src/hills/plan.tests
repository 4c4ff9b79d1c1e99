import ./place { the_eight }
import ../rules/helpers { at, nook, small_fold, wide_fold }

test "a draft of thin grass is 6 to 18 wide, and 6 to 13 high" {
  sizes = [(6, 6), (18, 13), (5, 6), (6, 5), (19, 13), (18, 14)]
  expect sizes.map(((width, height)) => thin_grass(width, height).fold()?.hill.ground.size)
    == [36, 234, none, none, none, none]
}

test "each of the eight hills can be copied" {
  fold = each(the_eight).original_fold()
  expect plan_of("", fold).fold() == fold
}

test "any difference that can be seen makes another hill, and no other does" {
  plan = plan_of("Little Nook", fold_on(nook(), wide_fold))
  turned_rod = Wall { section: :rod, at: at("F2"), turns: 2 }
  turned_stub = Wall { section: :stub, at: at("B6"), turns: 3 }
  expect plan.is_same_as(Plan { ..plan, walls: [turned_stub, wide_fold[1], turned_rod] })
  other = each(
    Plan { ..plan, title: "Little nook" },
    Plan { ..plan, ground: nook().painted([at("G6")], :fair).rows() },
    Plan { ..plan, ewes: [at("C3"), at("C2")] },
    Plan { ..plan, sections: Section.all },
    Plan { ..plan, walls: small_fold },
  )

  expect not plan.is_same_as(other) and not other.is_same_as(plan)
}
