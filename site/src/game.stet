// The game's state: which hill is being played, what has been built on it, and what the dog found.
import ./dog
import ./hills/diary { Draft, Receipt, score_of }
import ./hills/made { Made, lacks_of }
import ./hills/place { Place }
import ./hills/plan { Plan }
import ./rules/builder { Builder }
import ./rules/fold { Fold, fold_on }
import ./rules/trial { Trial }
import ./rules/wall { Wall }
import ./saving { saved_diary }
import ./hills/yardstick { yardstick_of }

pub live saved = saved_diary(on.outside_change: catch_up())

// While the draft is on show, `place` is the hill that was last played.
pub var place = @saved.value.place
pub var is_drafting = @saved.value.draft?.is_open == true
pub var builder = Builder(saved_fold())

pub live diary = @saved.value
pub live draft_title = @diary.draft?.plan.title else ""
pub live has_ewes = not @builder.fold.hill.ewes.is_empty()

pub live lacks = lacks_of(@draft_title, @builder.fold, has_passed: dog.has_passed)

tested claim @is_drafting or @builder.fold.hill == @place.hill()

// The walls on show are the diary's, so a reload brings them back, unless a save has failed.
tested claim if @is_drafting {
  @diary.draft?.plan.fold() == @builder.fold
} else {
  @builder.fold == @place.fold_of(@diary.entry(@place).walls)
}

fn saved_fold() -> Fold {
  if not @is_drafting { return @place.fold_of(@saved.value.entry(@place).walls) }
  @saved.value.draft?.plan.fold() else panic("a draft that's on show can be read")
}

// Shows what's saved, with no report and nothing to undo.
fn start_afresh() {
  dog.call_off()
  @builder = Builder(saved_fold())
}

pub fn is_showing(hill: Place) -> Bool { not @is_drafting and hill == @place }

fn show(hill: Place) {
  if is_showing(hill) { return }
  (@place, @is_drafting) = (hill, false)
  start_afresh()
}

pub fn go_to(hill: Place) {
  if is_showing(hill) { return }
  @saved.change(it => it.go_to(hill))
  if @diary.has(hill) { show(hill) }
}

// Opens the hill that a link holds or improves, unless there's no room for it.
pub fn receive(made: Made) -> Receipt {
  receipt = @saved.change(it => it.receive(made))
  if receipt is not :no_room { show(copy @diary.place) }
  receipt
}

pub fn remove(hill: Place) {
  if is_showing(hill) { go_to(:home_paddock) }
  @saved.change(it => it.remove(hill))
  catch_up()
}

// Another tab may have only just started one.
pub fn has_draft() -> Bool {
  @saved.read_again()
  @diary.draft is not none
}

pub fn start_draft(plan: Plan) {
  @saved.change(it => it.keep_draft(Draft { plan, is_open: true }))
  @is_drafting = true
  start_afresh()
}

pub fn open_draft() {
  if not has_draft() or @is_drafting { return }
  @saved.change(it => it.open_draft())
  @is_drafting = true
  start_afresh()
}

// If the hill doesn't stay, the draft is shown again, and says that there's no room.
pub action finish_draft() {
  overlap if running

  if not is_still_here() or not @lacks.is_empty() { return }
  if not @saved.change(it => it.finish()) { return }
  show(copy @diary.place)
  if not await hill_stays() { open_draft() }
}

// Waits for the save of a hill that has just been added. Another tab may turn out to have taken the
// last room first, or to have removed the hill.
pub fn hill_stays() -> Bool {
  hill = @place
  await until not @saved.is_saving
  @diary.has(hill)
}

// Takes up what another tab has done here, or leaves a hill or a draft that has gone. Undo is
// forgotten, or it would erase that tab's work.
fn catch_up() {
  has_gone = if @is_drafting { @diary.draft is none } else { not @diary.has(@place) }
  if not @diary.has(@place) { @place = :home_paddock }
  if has_gone { @is_drafting = false }
  if has_gone or saved_fold() != @builder.fold { start_afresh() }
}

// This tab may not have heard of another's save yet. It mustn't build on walls that have gone, or
// do to one hill what was meant for another.
fn is_still_here() -> Bool {
  here = (@place, @is_drafting)
  @saved.read_again()
  here == (@place, @is_drafting)
}

// Every change to the walls or the draft's hill comes through here. What the dog found
// stays on show while a section is carried, and goes as soon as the fold is different.
pub fn build(change: fn(edit Builder)) {
  if not is_still_here() { return }
  before = copy @builder.fold
  change(edit @builder)
  if @builder.fold == before { return }
  dog.call_off()
  (here, fold) = (@place, @builder.fold)
  if @is_drafting {
    @saved.change(it => it.redraft(fold))
  } else {
    @saved.change(it => it.keep_walls(here, fold.walls))
  }
}

// Unlike `build`, this doesn't look for other tabs' saves, so the walls on show stay as they are.
pub fn let_go() { @builder.let_go() }

// Only the draft's hill can be changed.
pub fn reshape(reshaped: fn(Fold) -> Fold) {
  if @is_drafting { build(it => it.rebuild(reshaped(it.fold))) }
}

pub fn retitle(title: Str) { @saved.change(it => it.retitle(title)) }

pub fn rebuild(walls: [Wall]) { build(it => it.rebuild(fold_on(it.fold.hill, walls))) }
