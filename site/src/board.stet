// The hill that's being played.
import ./art/animals { Flock }
import ./art/geometry { full_height, full_width, margin, middle, view_box }
import ./art/terrain { Terrain }
import ./rules/hill { Hill }
import ./rules/square { Square, column_name }

pub view Board(hill: Hill) {
  <div class="board" style.--shape={F64(full_width(hill)) / F64(full_height(hill))}>
    <svg id="hill" viewBox={view_box(hill)} role="img" aria-label="The hillside">
      <Rulers hill={hill}/>
      <Terrain hill={hill}/>
      <Flock hill={hill}/>
    </svg>
  </div>
}

view Rulers(hill: Hill) {
  <g class="rulers" aria-hidden="true">
    for x in 0..hill.width {
      <text x={middle(Square { x, y: 0 }).x} y={-margin / 2}>{column_name(x)}</text>
    }
    for y in 0..hill.height {
      <text x={-margin / 2} y={middle(Square { x: 0, y }).y}>"{y + 1}"</text>
    }
  </g>
}
