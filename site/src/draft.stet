// Starting a draft, and the parts of the panel that only a draft has.
import widgets/dialog
import ./art/portrait { Portrait }
import ./game
import ./hills/plan { Plan, plan_of, thin_grass }
import ./rules/drafting { least_side, most_height, most_width }
import ./sheets

pub view NewDraft() {
  var width = 12
  var height = 9

  <div class="starts">
    <Start plan={thin_grass(@width, @height)} label="Start with thin grass">
      <Side name="Width" squares={edit @width} most={most_width}/>
      <Side name="Height" squares={edit @height} most={most_height}/>
    </Start>
    <Start plan={plan_of("", game.place.fold_of([]))} label="Start with a copy">
      <p>"The ground, ewes and sections of "<strong>{game.place.title()}</strong>"."</p>
    </Start>
  </div>
}

view Start(plan: Plan, label: Str, children: view()) {
  <div class="start">
    if plan.fold() is some(fold) { <Portrait fold={fold}/> }
    <div>children()</div>
    <button class="primary" on.click={start(plan)}>{label}</button>
  </div>
}

view Side(name: Str, edit squares: Int, most: Int) {
  <label class="side-length">
    <span>{name}</span>
    <input type="range" aria-label={name} min={least_side} max={most} value={edit @squares}/>
    <strong>"{@squares}"</strong>
  </label>
}

action start(plan: Plan) {
  skip if running

  if game.has_draft() {
    detail = "There’s only one draft, so the one that you have will be lost."
    agrees = await dialog.confirm(
      "Replace your draft?",
      detail: detail,
      accept: "Replace",
      is_destructive: true,
    )
    if not agrees { return }
  }

  game.start_draft(plan)
  sheets.close()
}

pub view DraftHeading() {
  <div class="heading draft-heading">
    <h2>"Your draft"</h2>
    <input
      aria-label="Title"
      placeholder="Give it a title"
      autocomplete="off"
      value={game.draft_title}
      on.input={game.retitle(value)}
    />
  </div>
}
