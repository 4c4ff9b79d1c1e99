// A puzzle about walling in a flock of sheep. SPEC.md has the brief.
import icons { Icon }
import widgets/dialog { ConfirmDialog }
import widgets/tooltips { Tooltips }
import ./board { Board }
import ./brushes { Brushes }
import ./cart { Cart, DraggedSection }
import ./commands
import ./double_click
import ./draft { DraftHeading, Finish, SectionCount }
import ./game
import ./gestures
import ./goals { Goals }
import ./help { Legend }
import ./notice { Notices }
import ./outcome { Outcome }
import ./sharing { CopyLink }
import ./sheets { Sheet, Sheets }
import ./tools { Tools }

view Page() {
  // A drag's end is heard here, in case the element that it began on has gone.
  <div
    class="page"
    on.keydown={commands.hear(event)}
    on.mousedown={double_click.guard_words(event)}
    on.pointerup={
      double_click.note_click(event, is_on_hill_or_cart: gestures.is_dragging(event))
      gestures.release(event)
    }
    on.pointercancel={gestures.cancel(event)}
  >
    <Masthead/>
    <Notices/>
    <main class="game">
      <div class="hillside">
        <Board/>
        if game.is_drafting { <Brushes/> } else { <Legend/> }
      </div>
      <div class="panel">
        if game.is_drafting { <DraftHeading/><SectionCount/> } else { <Heading/><Goals/> }
        <Cart/>
        <Tools/>
        <Outcome/>
        if game.is_drafting { <Finish/> }
      </div>
    </main>
    <DraggedSection/>
    <Sheets/>
    <ConfirmDialog/>
    <Tooltips/>
  </div>
}

view Masthead() {
  <header class="masthead">
    <h1>"The Widest Sheepfold"</h1>
    <Opener sheet={:hills} label="Hills"><Icon name={icons.mountain}/></Opener>
    if not game.is_drafting {
      <Opener
        sheet={:fold_to_beat}
        label={if game.place.is_made() { "Maker’s fold" } else { "Old shepherd’s fold" }}
      >
        <Icon name={icons.trophy}/>
      </Opener>
    }
    <Opener sheet={:help} label="How to play"><Icon name={icons.circle_question_mark}/></Opener>
  </header>
}

view Heading() {
  <div class="heading">
    <hgroup><h2>{game.place.title()}</h2><p>{game.place.advice()}</p></hgroup>
    if game.place.is_made() { <CopyLink place={game.place}/> }
  </div>
}

view Opener(sheet: Sheet, label: Str, children: view()) {
  <button class="ghost" aria-label={label} on.click={sheets.open(sheet)}>
    children()
    <span class="wide-only">{label}</span>
  </button>
}
