// The game's state: which hill is being played, and what has been built on it.
import ./hills/place { Place }
import ./rules/builder { Builder }
import ./rules/trial { Trial }
import ./rules/wall { Wall }

pub var place = Place.home_paddock
pub var builder = Builder(Place.home_paddock.fold_of([]))

// The dog's test of the walls that are standing, and how far it has played.
pub var trial: Trial? = none
pub var seconds = 0.0

pub live is_dog_out = @trial is some(trial) and @seconds < trial.seconds()
pub live counted = @trial?.counted(@seconds) else []
pub live tally = @counted.sum(square => @builder.fold.hill.worth(square))

// Every change to the walls or the hand comes through here. What the dog found stays on show while
// a section is carried, and goes as soon as the walls are different.
pub fn build(change: fn(edit Builder)) {
  before = copy @builder.fold.walls
  change(edit @builder)
  if @builder.fold.walls != before { call_off_dog() }
}

pub fn rebuild(walls: [Wall]) {
  fold = @place.fold_of(walls)
  build(it => it.rebuild(fold))
}

pub action send_dog() {
  restart if running

  @builder.let_go()
  (@trial, @seconds) = (Trial(@builder.fold), 0.0)
  if Window.matches_media("(prefers-reduced-motion: reduce)") { hurry_dog() }
  var last_frame = await Window.next_frame()
  while @is_dog_out {
    now = await Window.next_frame()
    @seconds += (now - last_frame) / 1000.0
    last_frame = now
  }
}

pub fn hurry_dog() { @seconds = @trial?.seconds() else 0.0 }

fn call_off_dog() {
  send_dog.stop()
  @trial = none
}
