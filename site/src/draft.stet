// Starting a draft, and the parts of the panel that only a draft has.
import icons { Icon }
import widgets/dialog
import ./art/portrait { Portrait }
import ./art/stonework { SectionPicture }
import ./double_click { slider_guard }
import ./game
import ./gestures
import ./hills/made { Lack, longest_title }
import ./hills/plan { Plan, plan_of, thin_grass }
import ./making
import ./painting
import ./rules/drafting { least_side, most_height, most_width, with_section_toggled }
import ./rules/square { Square }
import ./rules/wall { Section, Wall }
import ./sharing { no_room }
import ./sheets

pub view NewDraft() {
  var width = 12
  var height = 9

  <div class="starts">
    <Start plan={thin_grass(@width, @height)} label="Start with thin grass">
      <Side name="Width" squares={edit @width} most={most_width}/>
      <Side name="Height" squares={edit @height} most={most_height}/>
    </Start>
    <Start plan={plan_of("", game.place.fold_of([]))} label="Start with a copy">
      <p>"The ground, ewes and sections of "<strong>{game.place.title()}</strong>"."</p>
    </Start>
  </div>
}

view Start(plan: Plan, label: Str, children: view()) {
  <div class="start">
    if plan.fold() is some(fold) { <Portrait fold={fold}/> }
    <div>children()</div>
    <button class="primary" on.click={start(plan)}>{label}</button>
  </div>
}

view Side(name: Str, edit squares: Int, most: Int) {
  live guard = slider_guard()

  <label class="side-length" class.out-of-reach={@guard.is_out_of_reach}>
    <span>{name}</span>
    <input type="range" aria-label={name} min={least_side} max={most} value={edit @squares}/>
    <strong>"{@squares}"</strong>
  </label>
}

action start(plan: Plan) {
  skip if running

  if making.has_draft() {
    detail = "There’s only one draft, so the one that you have will be lost."
    agrees = await dialog.confirm(
      "Replace your draft?",
      detail: detail,
      accept: "Replace",
      is_destructive: true,
    )
    if not agrees { return }
  }

  making.start_draft(plan)
  painting.take_up(:ground(:lush))
  sheets.close()
}

pub view DraftHeading() {
  <div class="heading draft-heading">
    <h2>"Your draft"</h2>
    <input
      aria-label="Title"
      placeholder="Give it a title"
      autocomplete="off"
      value={making.draft_title}
      on.input={making.retitle(value)}
    />
  </div>
}

pub view SectionCount() {
  <div class="section-count">
    <span>"{game.builder.fold.hill.sections.size} of {Section.all.size} sections"</span>
    <button class="ghost small" on.click={sheets.open(:sections)}>
      <Icon name={icons.list_checks}/>"Choose sections"
    </button>
  </div>
}

pub view SectionChoice() {
  live chosen = game.builder.fold.hill.sections

  <p>"These are all that anyone gets to build with on this hill. It needs at least one."</p>
  <div class="sections">
    for section in Section.all key section.name {
      <label>
        <SectionPicture wall={Wall { section, at: Square { x: 0, y: 0 } }}/>
        <input
          type="checkbox"
          data-choice={section.name}
          checked={@chosen.has(section)}
          disabled={@chosen == [section]}
          on.change={making.reshape(fold => with_section_toggled(fold, section))}
        />
        {section.label}
      </label>
    }
  </div>
  <button class="primary" on.click={sheets.close()}>"Done"</button>
}

pub view Finish() {
  <div class="finish">
    <button
      class="primary"
      disabled={not making.lacks.is_empty() or not game.diary.has_room()}
      on.click={
        making.finish_draft()
        Window.focus("hill")
      }
    >
      <Icon name={icons.flag}/>"Finish"
    </button>
    <div role="status">
      for lack in making.lacks key lack.name { <p>{sentence_for(lack)}</p> }
      if not game.diary.has_room() {
        <p>{no_room}</p>
      } else if making.lacks.is_empty() {
        <p>"This fold will be the maker’s, and set the stars."</p>
      }
    </div>
  </div>
}

table sentence_for(lack: Lack) -> Text {
  :title         => "It needs a title."
  :shorter_title => "Its title can have at most {longest_title} characters."
  :ewe           => "It needs a ewe."
  :need_of_walls => "This hill needs no walls, so there’s nothing to solve."
  :pass          => "It needs a fold that the dog has passed."
}
