// The dog's test of the walls that are standing, and how far it has played.
import ./game
import ./goals { Best }
import ./hills/diary { score_of }
import ./rules/trial { Trial }

pub var trial: Trial? = none
pub var seconds = 0.0

// The best that was on show when he was sent.
pub var best_before: Best? = none

pub live is_out = @trial is some(trial) and not trial.is_over(@seconds)
pub live has_passed = @trial?.has_passed(@seconds) else false
pub live counted = @trial?.counted(@seconds) else []
pub live tally = @trial?.tally(@seconds) else 0

// What the dog found is only ever shown over the walls that he tested.
tested claim if @trial is some(trial) { trial.fold == game.builder.fold and game.has_ewes }

// Once any of a fold's grass has been counted, the diary holds a fold that's worth all of it.
tested claim if not game.is_drafting
    and not @counted.is_empty()
    and @trial?.report.score() is some(score) {
  score_of(game.place, game.diary.entry(game.place).best_walls) is some(kept) and kept >= score
}

pub action send() {
  restart if running

  game.let_go()
  @best_before = goals.best
  (@trial, @seconds) = (Trial(game.builder.fold), 0.0)
  if not Window.matches_media("(prefers-reduced-motion: reduce)") {
    var last_frame = await Window.next_frame()
    while @is_out {
      now = await Window.next_frame()
      play_to(@seconds + (now - last_frame) / 1000.0)
      last_frame = now
    }
  }

  finish_trial()
}

pub fn hurry() {
  send.stop()
  finish_trial()
}

pub fn call_off() {
  send.stop()
  @trial = none
}

fn finish_trial() { play_to(@trial?.seconds() else return) }

// A fold is kept in the very step that the dog passes it, so nothing can come between the two.
fn play_to(time: F64) {
  had_passed = @has_passed
  @seconds = time
  if game.is_drafting or had_passed or not @has_passed { return }
  (here, walls) = (game.place, game.builder.fold.walls)
  game.saved.change(it => it.keep_if_best(here, walls))
}
