// The button that sends the dog, and his report in words.
import icons { Icon }
import widgets/shortcuts { KeyCaps }
import ./art/animals { Dog }
import ./commands { Command }
import ./dog
import ./game
import ./goals { Stars, remark_on }
import ./rules/fold { Fold }
import ./rules/hill { Ground }
import ./rules/leaks { Leak }
import ./rules/square { Square }
import ./rules/verdict { Verdict }

// A gap that's wider than this isn't a hole in a wall, but a place where there's no wall yet.
const widest_hole = 6

pub view Outcome() {
  live label = if dog.is_out { "Skip ahead" } else { "Send the dog" }

  <button
    class="primary send"
    aria-label={@label}
    disabled={not commands.is_available(:test_fold)}
    on.click={commands.run(:test_fold)}
  >
    <svg viewBox="-24 -20 48 40" aria-hidden="true"><Dog is_running={dog.is_out}/></svg>
    {@label}
    <span class="wide-only"><KeyCaps keys={Command.test_fold.shortcut().keys}/></span>
  </button>
  <div class="outcome" role="status" aria-busy={dog.is_out}>
    if dog.trial is some(trial) {
      if not dog.is_out {
        <Report verdict={trial.report.verdict}/>
      } else if dog.counted.is_empty() {
        <p>"The dog is testing the fold…"</p>
      } else {
        <Score/>
      }
    } else if not game.has_ewes {
      <p><strong>"This hill needs a ewe. "</strong>"The dog won’t go out without one."</p>
    } else {
      <p>
        <strong>"Wall in the ewes and a spring, with all the grass you can. "</strong>
        "Keep any bog outside, and join your walls side to side: a ewe can squeeze between corners."
      </p>
    }
  </div>
}

view Report(verdict: Verdict) {
  match verdict {
    :leaky(leaks) => {
      if verdict.is_hopeless(game.builder.fold.hill) {
        <h3 class="fault">"No walls could close this hill"</h3>
      } else {
        <h3 class="fault">"The dog found {leaks.size.with_noun("leak", "leaks")}"</h3>
      }
      <ol>
        for index, leak in leaks key index { <li>{describe(leak, game.builder.fold)}</li> }
      </ol>
    }
    :boggy(route) => {
      <h3 class="fault">"Closed, but there’s bog inside"</h3>
      <p>"A ewe can walk into it at {route[route.size - 1].name()}. Wall it out."</p>
    }
    :dry(thirsty) => {
      <h3 class="fault">"Closed, but short of water"</h3>
      <p>
        "The {if thirsty.size == 1 { "ewe" } else { "ewes" }} at {listed(thirsty)} can’t reach a spring."
      </p>
    }
    :sound(score) => {
      <Score/>
      if game.is_drafting { return }
      <p>{remark_on(game.place, goals.yardstick, score, dog.best_before?.score)}</p>
      if game.diary.hill_after(game.place) is some(next) {
        <button on.click={game.go_to(next)}>
          "On to {next.title()}"<Icon name={icons.arrow_right}/>
        </button>
      }
    }
  }
}

fn describe(leak: Leak, fold: Fold) -> Text {
  if not leak.can_be_mended(fold.hill) {
    return "No wall can stand on the way out by {listed(leak.route)}"
  }

  gap = leak.gap
  if gap.size > widest_hole { return "Open hillside, {gap.size} squares across" }

  if gap.size > 1 { return "A gap across {listed(gap)}" }
  match leak.squeeze(fold.open_ground()) {
    some((from, to)) => "A diagonal squeeze from {from.name()} to {to.name()}"
    none => "A gap at {listed(gap)}"
  }
}

// As in "A1, B1 and C1".
fn listed(squares: [Square]) -> Text {
  var names = squares.map(square => square.name())
  last = names.pop() else return ""
  if names.is_empty() { last } else { "{names.join(", ")} and {last}" }
}

view Score() {
  <div class="score">
    <h3><strong>"{dog.tally}"</strong>" points of grazing"</h3>
    if not game.is_drafting { <Stars earned={goals.yardstick.stars_for(dog.tally)}/> }
  </div>
  <p class="sum">
    {[Ground.lush, Ground.fair, Ground.thin].map(ground => term_for(ground)).join(" + ")}
  </p>
}

fn term_for(ground: Ground) -> Text {
  count = dog.trial?.count_of(ground, dog.seconds) else 0
  "{count} {ground.name} × {ground.worth}"
}
