// The hillside itself: grass, bog, water and rock.
import ./geometry { cell, centered_on, patch, scatter }
import ../rules/hill { Ground, Hill }
import ../rules/square { Square }

fn squares_of(land: Map<Square, Ground>, grounds: [Ground]) -> List<Square> {
  land.keys().filter(square => grounds.has(land[square]))
}

pub view Terrain(hill: Hill) {
  <Land land={hill.ground} width={hill.width} height={hill.height}/>
}

// One square by itself, for the key to the map.
pub view Swatch(ground: Ground) {
  <svg viewBox="0 0 {cell} {cell}" aria-hidden="true">
    <Land land={Map.of([ground], it => (Square { x: 0, y: 0 }, it))} width={1} height={1}/>
  </svg>
}

view Land(land: Map<Square, Ground>, width: Int, height: Int) {
  <g class="terrain">
    <rect class="thin" width={width * cell} height={height * cell}/>
    <path class="fair" d={patch(squares_of(land, [:fair, :lush, :spring]), inset: 5)}/>
    <path class="lush" d={patch(squares_of(land, [:lush]), inset: 5)}/>
    <path class="grid" d={grid_lines(width, height)}/>
    <Bog squares={squares_of(land, [:bog])}/>
    <Cliffs squares={squares_of(land, [:cliff])}/>
    for square, ground in land key square.name() {
      <g transform={centered_on(square)} data-square={square.name()} data-ground={ground.name}>
        match ground {
          :thin | :fair | :lush => <Grass square={square} ground={ground}/>
          :spring => <Spring/>
          :bog => <Reeds square={square}/>
          :cliff => <Crag square={square}/>
          :boulder => <Boulder square={square}/>
        }
      </g>
    }
  </g>
}

fn grid_lines(width: Int, height: Int) -> Text {
  var path = ""
  for x in 1..width { path.add("M{x * cell} 0v{height * cell}") }
  for y in 1..height { path.add("M0 {y * cell}h{width * cell}") }
  path
}

table tuft_places(ground: Ground) -> List<(Int, Int)> {
  :lush => [(-9, 12), (9, 10), (0, -3)]
  :fair => [(-7, -1), (7, 10)]
  else  => [(0, 4)]
}

// A square has a tuft for each point that it's worth, so nobody has to go by its color.
view Grass(square: Square, ground: Ground) {
  for index, place in tuft_places(ground) key index {
    x = place.0 + scatter(square, index, 5) - 2
    y = place.1 + scatter(square, index + 3, 5) - 2
    <path class="tuft on-{ground.name}" d="M{x} {y}m-2 0q0-3-3-5m5 5q-1-4 1-8m1 8q1-3 4-5"/>
  }
  if ground == :lush and scatter(square, 9, 3) == 0 {
    <circle class="daisy" cx={scatter(square, 7, 2) * 22 - 11} cy="-10" r="1.9"/>
  }
}

view Bog(squares: List<Square>) {
  <path class="bog-bank" d={patch(squares, inset: 12)}/>
  <path class="bog" d={patch(squares, inset: 12)}/>
}

view Reeds(square: Square) {
  <g transform="scale({scatter(square, 1, 2) * 2 - 1} 1) translate(0 {scatter(square, 2, 7) - 3})">
    <ellipse class="puddle" cx="3" cy="6" rx={8 + scatter(square, 3, 4)} ry="4"/>
    <path class="glint" d="M2 5.5h6"/>
    if scatter(square, 4, 3) < 2 {
      <path class="reed" d="M-7 6q0-7-3-13M-5 6q0-9 1-15M-3 6q1-5 5-8"/>
      <path class="bulrush" d="M-9.5-6l-1.5-4M-4.2-8l.6-4.5"/>
    }
  </g>
}

view Spring() {
  <circle class="spring-bank" r="17"/>
  <circle class="water" r="14"/>
  <circle class="ripple" r="11"/>
  <circle class="ripple late" r="11"/>
  <path class="pebbles" d="M-15-7h.1M-10-13h.1M13 10h.1M16 3h.1M-8 15h.1M6-16h.1"/>
}

view Cliffs(squares: List<Square>) {
  <path class="cliff-shadow" transform="translate(2 3)" d={patch(squares, inset: 5)}/>
  <path class="cliff" d={patch(squares, inset: 5)}/>
}

// Each square of cliff has a tall peak and a short one, lit from the left.
view Crag(square: Square) {
  live side = scatter(square, 1, 2) * 2 - 1

  <Peak x={@side * 5} top={-20 + scatter(square, 2, 6)} foot={11} spread={14}/>
  <Peak x={@side * -7} top={-6 + scatter(square, 3, 6)} foot={17} spread={12}/>
}

view Peak(x: Int, top: Int, foot: Int, spread: Int) {
  live waist = (top + foot) / 2

  <g transform="translate({x} 0)">
    <path
      class="shade"
      d="M{-spread} {foot}L-8 {@waist - 2} -2 {top} 5 {top + 4} {spread} {foot}z"
    />
    <path
      class="lit"
      d="M{-spread} {foot}L-8 {@waist - 2} -2 {top} 2 {@waist} -2 {@waist + 4} 1 {foot}z"
    />
  </g>
}

view Boulder(square: Square) {
  <ellipse class="rock-shadow" cx="2" cy="12" rx="19" ry="8"/>
  <path class="shade boulder" d="M-17 10l1-16 8-10 14-1 10 9 2 17-7 8h-21z"/>
  <path class="lit" d="M-15 4l1-9 7-9 12-1 7 7-5 9-12 5z"/>
  <circle class="lichen" cx={scatter(square, 1, 9) - 6} cy="-7" r="2.6"/>
  <circle class="lichen" cx="9" cy="8" r="1.6"/>
}
