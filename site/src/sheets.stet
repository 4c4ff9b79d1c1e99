// The dialogs that open over the page, one at a time. `Sheet` lists them.
import icons { Icon }
import widgets/dialog { Dialog }
import ./art/portrait { Portrait }
import ./draft { NewDraft, SectionChoice }
import ./game
import ./goals
import ./help { Help }
import ./hill_list { Hills }
import ./notice { Notices }
import ./sharing { Link }

pub type Sheet = hills | fold_to_beat | help | new_draft | sections | link(title: Text, link: Text)

var shown: Sheet? = none
pub live is_open = @shown is not none

pub fn open(sheet: Sheet) { @shown = sheet }

pub fn close() { @shown = none }

// Another tab may finish the draft while its sections are being chosen here.
task close_with_draft {
  run while @shown is some(:sections) and not game.is_drafting

  close()
}

pub view Sheets() {
  sheet = @shown else return

  match sheet {
    :hills => <Frame title="Choose a hill" is_wide={true}><Hills/></Frame>
    :fold_to_beat => <Frame title="The {game.place.rival()}’s fold">
      <FoldToBeat key={(game.place.name, goals.yardstick.score_to_beat)}/>
    </Frame>
    :help => <Frame title="How to play"><Help/></Frame>
    :new_draft => <Frame title="Make a hill"><NewDraft/></Frame>
    :sections => <Frame title="Sections for this hill"><SectionChoice/></Frame>
    :link(title, link) => <Frame title="Send {title} to a friend"><Link link={link}/></Frame>
  }
}

view Frame(title: Str, children: view(), is_wide: Bool = false) {
  <Dialog
    class={if is_wide { "sheet-of-hills" } else { "sheet-of-notes" }}
    aria-label={title}
    on.close={close()}
  >
    <header>
      <h2>{title}</h2>
      <button class="ghost icon" aria-label="Close" on.click={close()}>
        <Icon name={icons.x}/>
      </button>
    </header>
    <Notices is_in_sheet={true}/>
    children()
  </Dialog>
}

// This gives the puzzle away, so it takes a second press, and another if the fold gets wider.
view FoldToBeat() {
  var is_revealed = false

  <p>
    "With the same stones, the {game.place.rival()} walled in "
    <strong>"{goals.yardstick.score_to_beat} points"</strong>
    " of grazing on {game.place.title()}."
    if not game.place.is_made() { " It’s the widest fold that we know of." }
  </p>
  if @is_revealed {
    <Portrait fold={game.diary.fold_to_beat(game.place)} label="The {game.place.rival()}’s walls"/>
  } else {
    <button class="primary" on.click={@is_revealed = true}>
      <Icon name={icons.eye}/>"Show me how"
    </button>
  }
}
