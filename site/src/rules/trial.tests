import ./helpers { names }
import ./hill { Hill }

fn trial_of(map: Str) -> Trial { Trial(Fold(Hill.read(map))) }

test "the dog runs through each leak in turn, and nothing is counted" {
  trial = trial_of("# # # # #\n. . E . .\n# # # # #")
  expect trial.runs.map(run => names(run)) == ["C2 B2 A2", "C2 D2 E2"]
  moments =
    [0.5, 1.5, 4.5, 5.5, 7.5].map(steps => trial.progress(steps / 9.0) else panic("he stopped"))
  expect moments.map(it => (it.run, it.step)) == [(0, 0), (0, 1), (0, 2), (1, 0), (1, 2)]
  expect trial.progress(trial.seconds()) is none and trial.counted(trial.seconds()).is_empty()
}

test "the count begins after the lap, and spreads out from the ewes" {
  trial = trial_of("# # # # # #\n# * * S E #\n# # # # # #")
  expect trial.progress(0.9) is not none and trial.counted(0.9).is_empty()
  expect trial.progress(1.8) is none and names(trial.counted(1.8)) == "E2 D2"
  expect names(trial.counted(trial.seconds())) == "E2 D2 C2 B2"
}

test "a sound fold is passed as the lap ends, before its first square is counted" {
  trial = trial_of("# # # # # #\n# * * S E #\n# # # # # #")
  lap = trial.seconds() - 1.5
  expect not trial.has_passed(0.0) and not trial.has_passed(lap - 0.01)
  expect trial.has_passed(lap + 0.01) and trial.counted(lap + 0.01).is_empty()
}

test "the tally climbs from nothing to the score, a square at a time" {
  trial = trial_of("# # # # # #\n# . * S E #\n# # # # # #")
  tallies = List.filled_by(60, tick => trial.tally(F64(tick) / 20.0))
  expect Set.of(tallies).keys() == [0, 2, 5, 6] and tallies == tallies.sorted()
}

test "a closed fold with bog in it, or no water, gets no tally" {
  trial = trial_of(each("# # # # #\n# E S ~ #\n# # # # #", "# # # # #\n# E * * #\n# # # # #"))
  expect trial.runs.size == 1 and trial.tally(trial.seconds()) == 0
}

test "he covers nine squares a second, and rests at the end of each run" {
  trial = trial_of("# # # # #\n. . E . .\n# # # # #")
  (steps, run, step, share) = each(
    (0.25, 0, 0, 0.25),
    (1.75, 0, 1, 0.75),
    (2.5, 0, 2, 0.0),
    (4.75, 0, 2, 0.0),
    (5.25, 1, 0, 0.25),
    (6.5, 1, 1, 0.5),
  )

  now = trial.progress(steps / 9.0) else panic("he stopped")
  expect (now.run, now.step) == (run, step) and (now.share - share).abs() < 1e-9
}

test "on a long run he speeds up, and is done in three and a half seconds" {
  trial = trial_of("{"# ".repeat(69)}\n# E {". ".repeat(67)}\n{"# ".repeat(69)}")
  expect trial.runs.map(run => run.size) == [68] and trial.seconds() == 3.5
  expect trial.progress(1.775)?.step == 35
}
