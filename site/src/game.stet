// What this tab has on show, which is a hill or the draft, and what has been built on it.
import ./catching_up { catch_up, is_still_here }
import ./dog
import ./hills/diary { Receipt }
import ./hills/made { Made }
import ./hills/place { Place }
import ./rules/builder { Builder }
import ./rules/fold { Fold, fold_on }
import ./rules/wall { Wall }
import ./saving { saved_diary }

pub live saved = saved_diary(on.outside_change: catch_up())
pub live diary = @saved.value

// The hill that was last played is the one on offer to copy.
pub type Scene = hill(Place) | draft(last_played: Place)

pub var scene: Scene = if @diary.draft?.is_open == true {
  :draft(last_played: @diary.place)
} else {
  :hill(@diary.place)
}

pub live is_drafting = @scene is :draft(_)

pub live place = match @scene {
  :hill(hill) | :draft(hill) => hill
}

pub var builder = Builder(fold_in_diary())
pub live has_ewes = not @builder.fold.hill.ewes.is_empty()

tested claim @is_drafting or @builder.fold.hill == @place.hill()

// The walls on show are the diary's, so a reload brings them back, unless a save has failed.
tested claim if @is_drafting {
  @diary.draft?.plan.fold() == @builder.fold
} else {
  @builder.fold == @place.fold_of(@diary.entry(@place).walls)
}

pub fn fold_in_diary() -> Fold {
  match @scene {
    :hill(hill) => hill.fold_of(@diary.entry(hill).walls)
    :draft(_) => @diary.draft?.plan.fold() else panic("a draft that's on show can be read")
  }
}

// Shows a scene as the diary has it, with no report and nothing to undo.
pub fn show_afresh(scene: Scene) {
  @scene = scene
  dog.call_off()
  @builder = Builder(fold_in_diary())
}

// The draft stays on show, with its report and its Undo.
pub fn forget_last_played() {
  if @is_drafting { @scene = :draft(last_played: :home_paddock) }
}

pub fn is_showing(hill: Place) -> Bool { @scene is :hill(shown) and shown == hill }

pub fn show(hill: Place) {
  if not is_showing(hill) { show_afresh(:hill(hill)) }
}

// Shows a hill, and has the page open on it next time.
pub fn go_to(hill: Place) {
  if is_showing(hill) { return }
  @saved.change(it => it.go_to(hill))
  if @diary.has(hill) { show(hill) }
}

// Opens the hill that a link holds or improves, unless there's no room for it.
pub fn receive(made: Made) -> Receipt {
  receipt = @saved.change(it => it.receive(made))
  if receipt is not :no_room { show(copy @diary.place) }
  receipt
}

pub fn remove(hill: Place) {
  if is_showing(hill) { go_to(:home_paddock) }
  @saved.change(it => it.remove(hill))
  catch_up()
}

// Every change to the walls or the draft's hill comes through here. What the dog found stays on
// show while a section is carried, and goes as soon as the fold is different.
pub fn build(change: fn(edit Builder)) {
  if not is_still_here() { return }
  before = copy @builder.fold
  change(edit @builder)
  if @builder.fold == before { return }
  dog.call_off()
  (here, fold) = (@place, @builder.fold)
  if @is_drafting {
    @saved.change(it => it.redraft(fold))
  } else {
    @saved.change(it => it.keep_walls(here, fold.walls))
  }
}

pub fn replace_walls(walls: [Wall]) { build(it => it.replace_fold(fold_on(it.fold.hill, walls))) }

// Unlike `build`, this doesn't look for other tabs' saves, so the walls on show stay as they are.
pub fn let_go() { @builder.let_go() }
