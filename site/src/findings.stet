// What the dog finds, drawn over the hill as he finds it.
import ./art/animals { Dog }
import ./art/geometry { Point, centered_on, middle, patch }
import ./dog
import ./game
import ./rules/hill { Hill }
import ./rules/leaks { Leak }
import ./rules/square { Square }
import ./rules/trial { Progress, Trial }

pub view Findings(trial: Trial) {
  live hill = game.builder.fold.hill
  live progress = trial.progress(dog.seconds)

  <g class="findings">
    match trial.report.verdict {
      :leaky(leaks) => for run, leak in leaks key run {
        if @progress is some(now) and now.run <= run {
          if now.run == run { <Trail points={trail_so_far(leak.route, now)}/> }
        } else {
          <FoundLeak leak={leak} number={run + 1} hill={@hill}/>
        }
      }
      :boggy(route) => if @progress is some(now) {
        <Trail points={trail_so_far(route, now)}/>
      } else {
        bogs = trial.report.reach.filter(square => @hill.is_made_of(square, :bog))
        <Fault squares={bogs}/>
        <Trail points={route.map(square => middle(square))}/>
      }
      :dry(thirsty) => if @progress is none { <Fault squares={thirsty}/> }
      :sound(_) => <Count hill={@hill}/>
    }
  </g>
}

pub view Trail(points: List<Point>) {
  live line = points.map(point => "{point.x} {point.y}").join(",")

  <polyline class="trail-edge" points={@line}/>
  <polyline class="trail" points={@line}/>
}

// A leak's number matches the report. It's at the gap, since two trails may end at the same place.
view FoundLeak(leak: Leak, number: Int, hill: Hill) {
  live exit = leak.route[leak.route.size - 1]
  live crossing = leak.route.first_where(square => leak.gap.has(square)) else @exit

  <g class="leak" data-leak={number}>
    <Fault squares={leak.gap}/>
    <Trail points={leak.route.map(square => middle(square))}/>
    <path
      class="arrow"
      transform="{centered_on(@exit)} rotate({outward(hill, @exit)})"
      d="M-3-4h21v-6l15 10-15 10v-6h-21z"
    />
    <g class="marker" transform={centered_on(@crossing)}>
      <circle class="number" r="10"/>
      <text class="number">"{number}"</text>
    </g>
  </g>
}

// The way off the map from a square on its edge, in degrees clockwise from the right.
fn outward(hill: Hill, square: Square) -> Int {
  if square.y == 0 { return 270 }
  if square.y == hill.height - 1 { return 90 }
  if square.x == 0 { 180 } else { 0 }
}

// The hill goes into shade, and each square lights up again as it's counted.
view Count(hill: Hill) {
  live open = game.builder.fold.open_ground().keys()

  if dog.counted.is_empty() { return }
  <path class="shade" d={patch(@open.filter(square => not dog.counted.has(square)))}/>
  for square in dog.counted key square.name() {
    if hill.worth(square) == 0 { continue }
    <g transform={centered_on(square)} data-counted={square.name()}>
      <g class="counted worth-{hill.worth(square)}" class.beside-ewe={hill.ewes.has(square)}>
        <circle r="10"/>
        <text>"{hill.worth(square)}"</text>
      </g>
    </g>
  }
}

// Outlines each of the squares where something is wrong.
view Fault(squares: List<Square>) {
  <path class="fault" d={squares.map(square => patch([square], inset: 3)).join("")}/>
}

fn trail_so_far(route: [Square], now: Progress) -> List<Point> {
  route[..now.step + 1].map(square => middle(square)) + [position_on(route, now)]
}

fn position_on(route: [Square], now: Progress) -> Point {
  (from, to) = (middle(route[now.step]), middle(route[min(now.step + 1, route.size - 1)]))
  Point { x: from.x + (to.x - from.x) * now.share, y: from.y + (to.y - from.y) * now.share }
}

// When he runs straight up or down, he faces the way that he last went sideways.
fn faces_left(route: [Square], now: Progress) -> Bool {
  for step in reverse 0..min(now.step + 1, route.size - 1) {
    if route[step + 1].x != route[step].x { return route[step + 1].x < route[step].x }
  }

  false
}

pub view RunningDog(trial: Trial) {
  now = trial.progress(dog.seconds) else return
  route = trial.runs[now.run]
  at = position_on(route, now)
  across = if faces_left(route, now) { -1.2 } else { 1.2 }

  <g class="running-dog" transform="translate({at.x} {at.y}) scale({across} 1.2)">
    <Dog is_running={now.step < route.size - 1}/>
  </g>
}
