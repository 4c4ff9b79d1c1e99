import json
import ./plan { plan_of, thin_grass }
import ./salvage { read_whole }
import ./samples { made_nook, stars_on, with_thirty_hills }
import ../rules/drafting { painted, with_ewe_toggled, with_section_toggled }
import ../rules/fold { Fold, fold_on }
import ../rules/helpers { at, middle_fold, nook, small_fold, wide_fold }
import ../rules/hill { Ground }

const nook_place = Place.made(made_nook(small_fold), 0)
const rod = Wall { section: :rod, at: at("F4") }
const stub = Wall { section: :stub, at: at("F6") }

// Little Nook, and a draft of it that could be finished.
fn start() -> Diary {
  var diary = Diary()
  expect diary.add(made_nook(small_fold))
  diary.keep_draft(Draft { plan: plan_of("Mine", fold_on(nook(), small_fold)), is_open: true })
  diary
}

fn draft_of(diary: Diary) -> Fold { diary.draft?.plan.fold() else panic("there's a draft") }

const folds: List<List<Wall>> = [[], [rod], [stub], small_fold, middle_fold, wide_fold]
type FoldNumber = Int where 0 <= it < 6
type Spot = c3 | d4 | f4

type Change =
  | build(FoldNumber)
  | earn(FoldNumber)
  | open_link(is_wide: Bool)
  | remove
  | go_home
  | start_draft(is_wider: Bool)
  | build_on_draft(FoldNumber)
  | paint(Spot, Ground)
  | toggle_ewe(Spot)
  | toggle_rod
  | retitle(is_long: Bool)
  | finish

type Changes = List<Change> where it.size <= 4

fn after(changes: [Change], take diary: Diary) -> Diary {
  for change in changes {
    draft = diary.draft?.plan.fold() else Fold(nook())
    match change {
      :build(number) => diary.keep_walls(nook_place, folds[number])
      :earn(number) => diary.keep_if_best(nook_place, folds[number])
      :open_link(is_wide) =>
        _ = diary.receive(made_nook(if is_wide { wide_fold } else { middle_fold }))
      :remove => diary.remove(nook_place)
      :go_home => diary.go_to(:home_paddock)
      :start_draft(is_wider) =>
        diary.keep_draft(Draft { plan: thin_grass(if is_wider { 8 } else { 7 }, 6), is_open: true })
      :build_on_draft(number) => diary.redraft(fold_on(draft.hill, folds[number]))
      :paint(spot, ground) => diary.redraft(painted(draft, [at(spot.name.upper_ascii())], ground))
      :toggle_ewe(spot) => diary.redraft(with_ewe_toggled(draft, at(spot.name.upper_ascii())))
      :toggle_rod => diary.redraft(with_section_toggled(draft, :rod))
      :retitle(is_long) => diary.retitle(if is_long { "Far Field" } else { "Snug" })
      :finish => _ = diary.finish()
    }
  }

  diary
}

// Each wall that was laid since `base` still stands, and none that was taken away is back.
fn expect_same_changes(base: [Wall], theirs: [Wall], result: [Wall]) {
  expect theirs.all(wall => base.has(wall) or result.has(wall))
  expect base.all(wall => theirs.has(wall) or not result.has(wall))
}

test "whatever two tabs have done, the result is a whole save that undoes nothing of the other's" (
  before: Changes,
  my_changes: Changes,
  their_changes: Changes,
) {
  set_time_limit(120s)
  base = after(before, start())
  (mine, theirs) = (after(my_changes, base), after(their_changes, base))
  result = merged(base, mine, theirs)
  expect read_whole(json.encode(result)) == result
  expect merged(base, mine, base) == mine and merged(base, base, theirs) == theirs
  for hill in mine.made_hills() { expect base.has(hill) or result.has(hill) }
  for hill in result.made_hills() {
    for either in [mine, theirs] {
      if either.has(hill) and either.entry(hill) != base.entry(hill) {
        expect stars_on(result, hill) >= stars_on(either, hill)
        expect result.yardstick(hill).score_to_beat >= either.yardstick(hill).score_to_beat
      }
    }

    expect_same_changes(base.entry(hill).walls, theirs.entry(hill).walls, result.entry(hill).walls)
  }

  if theirs.draft?.plan == base.draft?.plan { return }
  expect (result.draft is none) == (theirs.draft is none)
  if base.draft is none or theirs.draft is none { return }
  (was, their_draft, now) = (draft_of(base), draft_of(theirs), draft_of(result))
  expect_same_changes(was.walls, their_draft.walls, now.walls)
  for square, ground in their_draft.hill.ground {
    expect was.hill.ground.get(square) == ground or now.hill.ground.get(square) == ground
  }
}

fn merge_of(my_changes: [Change], their_changes: [Change]) -> Diary {
  merged(start(), after(my_changes, start()), after(their_changes, start()))
}

test "walls that two tabs lay on one hill both stand, unless they cross or are one section" {
  expect merge_of([:build(1)], [:build(2)]).entry(nook_place).walls == [stub, rod]
  expect merge_of([:build(1)], [:build(4)]).entry(nook_place).walls == middle_fold
  expect merge_of([:build(1)], [:build(5)]).entry(nook_place).walls == wide_fold
}

test "a best keeps the stars that it won, if the other tab has widened the maker's fold meanwhile" {
  result = merge_of([:earn(3)], [:open_link(true)])
  expect result.yardstick(nook_place).score_to_beat == 14 and stars_on(result, nook_place) == 3
}

test "two tabs' work on the draft is all kept, though one of them has left it" {
  (my_changes, their_changes): (List<Change>, List<Change>) = (
    [:paint(:f4, :bog), :retitle(false), :toggle_rod],
    [:paint(:c3, :fair), :toggle_ewe(:d4), :go_home],
  )
  expect merge_of(my_changes, their_changes) == after(my_changes + their_changes, start())
}

test "a finished hill that there's no longer room for leaves the draft that was saved" {
  var base = with_thirty_hills()
  base.remove(copy base.place)
  base.keep_draft(start().draft else panic("there's a draft"))
  theirs = after([:open_link(true)], base)
  expect merged(base, after([:finish], base), theirs) == theirs
}
