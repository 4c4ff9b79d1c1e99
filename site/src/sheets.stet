// The dialogs: the choice of hills, the old shepherd's fold, and the rules.
import icons { Icon }
import widgets/dialog { Dialog }
import ./art/portrait { Portrait }
import ./game
import ./goals { Stars }
import ./help { Help }
import ./hills/diary { score_of }
import ./hills/place { Place, stars_for, the_eight }

pub type Sheet = hills | old_fold | help

var shown: Sheet? = none

pub fn open(sheet: Sheet) { @shown = sheet }

fn close() { @shown = none }

pub view Sheets() {
  sheet = @shown else return

  match sheet {
    :hills => <Frame title="Choose a hill" is_wide={true}><Hills/></Frame>
    :old_fold => <Frame title="The old shepherd’s fold"><OldFold/></Frame>
    :help => <Frame title="How to play"><Help/></Frame>
  }
}

view Frame(title: Str, children: view(), is_wide: Bool = false) {
  <Dialog
    class={if is_wide { "sheet-of-hills" } else { "sheet-of-notes" }}
    aria-label={title}
    on.close={close()}
  >
    <header>
      <h2>{title}</h2>
      <button class="ghost icon" aria-label="Close" on.click={close()}>
        <Icon name={icons.x}/>
      </button>
    </header>
    children()
  </Dialog>
}

view Hills() {
  <div class="hills">
    for place in the_eight key place.name { <HillCard place={place}/> }
  </div>
}

view HillCard(place: Place) {
  live best_walls = game.best_walls_on(place)
  live best = score_of(place, @best_walls)

  <button
    class="plain hill-card"
    aria-current={place == game.place}
    data-place={place.name}
    on.click={
      game.go_to(place)
      close()
    }
  >
    <Portrait fold={place.fold_of(@best_walls)}/>
    <strong>{place.title()}</strong>
    <span class="record">
      <small>
        if @best is some(best) { "Best: {best}" } else { "{place.sections().size} sections" }
      </small>
      <Stars earned={@best.map(best => stars_for(best, place.old_score())) else 0}/>
    </span>
  </button>
}

// This gives the puzzle away, so it takes a second press.
view OldFold() {
  var is_revealed = false

  <p>
    "With the same stones, the old shepherd walled in "
    <strong>"{game.old_score} points"</strong>
    " of grazing on {game.place.title()}. It’s the widest fold that we know of."
  </p>
  if @is_revealed {
    <Portrait fold={game.place.old_fold()} label="The old shepherd’s walls"/>
  } else {
    <button class="primary" on.click={@is_revealed = true}>
      <Icon name={icons.eye}/>"Show me how"
    </button>
  }
}
