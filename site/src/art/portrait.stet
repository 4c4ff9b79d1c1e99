// A picture of a whole fold, which is only for looking at.
import ./animals { Flock }
import ./geometry { cell }
import ./stonework { Stonework }
import ./terrain { Terrain }
import ../rules/fold { Fold }

pub view Portrait(fold: Fold, children: view(), label: Str? = none) {
  <svg
    class="portrait"
    viewBox="0 0 {fold.hill.width * cell} {fold.hill.height * cell}"
    role="img"
    aria-label={label}
    aria-hidden={label is none}
  >
    <Terrain hill={fold.hill}/>
    for wall in fold.walls key wall.section.name { <Stonework wall={wall}/> }
    children()
    <Flock hill={fold.hill}/>
  </svg>
}
