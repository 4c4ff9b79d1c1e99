// The draft's life, from its start to its finish as one of the player's hills.
import ./catching_up { hill_outlasts_save, is_still_here }
import ./dog
import ./game
import ./hills/diary { Draft }
import ./hills/made { lacks_of }
import ./hills/plan { Plan }
import ./rules/fold { Fold }

pub live draft_title = game.diary.draft?.plan.title else ""
pub live lacks = lacks_of(@draft_title, game.builder.fold, has_passed: dog.has_passed)

// Another tab may have only just started one.
pub fn has_draft() -> Bool {
  game.saved.read_again()
  game.diary.draft is not none
}

pub fn start_draft(plan: Plan) {
  game.saved.change(it => it.keep_draft(Draft { plan, is_open: true }))
  game.show_afresh(:draft(last_played: game.place))
}

pub fn open_draft() {
  if not has_draft() or game.is_drafting { return }
  game.saved.change(it => it.open_draft())
  game.show_afresh(:draft(last_played: game.place))
}

// Only the draft's hill can be changed.
pub fn reshape(reshaped: fn(Fold) -> Fold) {
  if game.is_drafting { game.build(it => it.replace_fold(reshaped(it.fold))) }
}

pub fn retitle(title: Str) { game.saved.change(it => it.retitle(title)) }

pub action finish_draft() {
  overlap if running

  if not is_still_here() or not @lacks.is_empty() { return }
  if not game.saved.change(it => it.finish()) { return }
  game.show(copy game.diary.place)

  // If another tab took the last room, the merge has put the draft back. It's shown again, and says
  // that there's no room.
  if not await hill_outlasts_save() { open_draft() }
}
