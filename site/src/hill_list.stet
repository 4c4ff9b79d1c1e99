// The list of hills: the eight, and then the player's own.
import icons { Icon }
import widgets/dialog
import ./art/portrait { Portrait }
import ./game
import ./goals { Stars }
import ./hills/diary { most_made_hills, score_of }
import ./hills/place { Place, the_eight }
import ./hills/yardstick { stars_for_best }
import ./making
import ./sharing { CopyLink }
import ./sheets

pub view Hills() {
  live own = game.diary.made_hills()

  <div class="hills">
    for place in the_eight key place.name { <HillCard place={place}/> }
  </div>
  <section class="own" aria-label="Your hills" tabindex="-1">
    <header>
      <hgroup>
        <h3>"Your hills"</h3>
        <p>
          if @own.is_empty() {
            "None yet. Make one, or open a friend’s link."
          } else {
            "{@own.size} of {most_made_hills}"
          }
        </p>
      </hgroup>
      <button class="primary" on.click={sheets.open(:new_draft)}>
        <Icon name={icons.plus}/>"Make a hill"
      </button>
    </header>
    <div class="hills">
      <DraftCard/>
      for index, place in @own key index { <OwnHill place={place}/> }
    </div>
  </section>
}

view HillCard(place: Place) {
  live best_walls = goals.best_walls_on(place)
  live best = score_of(place, @best_walls)

  <button
    class="plain hill-card"
    aria-current={game.is_showing(place)}
    data-place={place.name}
    on.click={
      game.go_to(place)
      sheets.close()
    }
  >
    <Portrait fold={place.fold_of(@best_walls)}/>
    <strong>{place.title()}</strong>
    <span class="record">
      <small>
        if @best is some(best) {
          "Best: {best}"
        } else {
          {place.sections().size.with_noun("section", "sections")}
        }
      </small>
      <Stars earned={stars_for_best(@best, () => game.diary.yardstick(place))}/>
    </span>
  </button>
}

view DraftCard() {
  fold = game.diary.draft?.plan.fold() else return

  <button
    class="plain hill-card draft-card"
    aria-current={game.is_drafting}
    on.click={
      making.open_draft()
      sheets.close()
    }
  >
    <Portrait fold={fold}/>
    <strong>
      if making.draft_title.is_blank() { "Untitled" } else { {making.draft_title} }
    </strong>
    <span class="record"><small>"Your draft"</small><Icon name={icons.pencil}/></span>
  </button>
}

view OwnHill(place: Place) {
  <div class="own-hill">
    <HillCard place={place}/>
    <div class="actions">
      <CopyLink place={place} aria-label="Copy link to {place.title()}"/>
      <button class="ghost small" aria-label="Remove {place.title()}" on.click={remove(place)}>
        <Icon name={icons.trash}/><span class="wide-only">"Remove"</span>
      </button>
    </div>
  </div>
}

action remove(place: Place) {
  skip if running

  detail = "Your walls and your best fold on it will go too."
  if await dialog.confirm(
    "Remove {place.title()}?",
    detail: detail,
    accept: "Remove",
    is_destructive: true,
  ) {
    game.remove(place)
  }
}
