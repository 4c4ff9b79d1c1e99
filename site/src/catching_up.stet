// Keeps what's on show in step with what other tabs have saved.
import ./game

// Takes up what another tab has done here, or leaves a hill or a draft that has gone. Undo is
// forgotten, or it would erase that tab's work.
pub fn catch_up() {
  if not game.diary.has(game.place) { game.forget_last_played() }
  match game.scene {
    :hill(hill) if not game.diary.has(hill) => game.show(:home_paddock)
    :draft(last_played) if game.diary.draft is none => game.show(last_played)
    else => if game.fold_in_diary() != game.builder.fold { game.show_afresh(game.scene) }
  }
}

// This tab may not have heard of another's save yet. It mustn't build on walls that have gone, or
// do to one hill what was meant for another.
pub fn is_still_here() -> Bool {
  before = game.scene
  game.saved.read_again()
  game.scene == before
}

// A hill that's finished or comes in a link shows at once, but isn't sure of its place until it's
// saved. Another tab may turn out to have taken the last room first, or to have removed that hill.
// This waits for the save, and tells whether the hill that was on show is still in the diary.
pub fn hill_outlasts_save() -> Bool {
  hill = game.place
  await until not game.saved.is_saving
  game.diary.has(hill)
}
