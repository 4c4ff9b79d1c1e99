// The stars that a hill has to offer, and how near the player has come to them.
import icons { Icon }
import ./dog
import ./game
import ./hills/diary { score_of }
import ./hills/place { Place }
import ./hills/yardstick { Yardstick, stars_for_best, targets_for, yardstick_of }
import ./rules/wall { Wall }

// This stands between the diary and the yardstick, so that moving a wall doesn't count the maker's
// fold again.
live widening = game.diary.entry(game.place).widening
pub live yardstick = yardstick_of(game.place, @widening)

pub data Best { walls: List<Wall>, score: Int }

live best_walls = best_walls_on(game.place)
pub live best = score_of(game.place, @best_walls).map(score => Best { walls: @best_walls, score })

// The best fold to show. A new one is saved as the count begins, but showing it before the end
// would give the total away.
pub fn best_walls_on(hill: Place) -> List<Wall> {
  if dog.is_out and hill == game.place { return dog.best_before?.walls else [] }
  game.diary.entry(hill).best_walls
}

pub view Stars(earned: Int) {
  <span class="stars" role="img" aria-label="{earned} of 3 stars">
    for star in 0..3 { <Star is_earned={star < earned}/> }
  </span>
}

view Star(is_earned: Bool) {
  <span class="star" class.earned={is_earned}><Icon name={icons.star}/></span>
}

pub view Goals() {
  live earned = stars_for_best(@best?.score, () => @yardstick)

  <div class="goals">
    <ul aria-label="Stars to earn">
      for index, target in targets_for(@yardstick.score_to_beat) key index {
        <li>
          <Star is_earned={index < @earned}/>
          if index == 0 { "Any fold" } else { "{target}" }
        </li>
      }
    </ul>
    if @best is some(best) {
      <button
        class="ghost small"
        data-tip="Put up your best fold again"
        disabled={best.walls == game.builder.fold.walls}
        on.click={game.replace_walls(best.walls)}
      >
        <Icon name={icons.history}/>"Your best: {best.score}"
      </button>
    }
  </div>
}

// What a score means, and what to aim for next.
pub fn remark_on(place: Place, yardstick: Yardstick, score: Int, best_before: Int?) -> Text {
  to_beat = yardstick.score_to_beat
  if score > to_beat { return "You’ve beaten the {place.rival()}’s {to_beat}!" }
  if score == to_beat { return "That’s as wide as the {place.rival()}’s own fold!" }
  news = match best_before {
    some(best) if score > best => "A new best! "
    some(best) if score < best => return "Your best here is {best}."
    else => ""
  }

  match targets_for(to_beat).get(yardstick.stars_for(score)) {
    some(target) => "{news}Find {target - score} more for the next star."
    none => "{news}The {place.rival()} found {to_beat}."
  }
}
