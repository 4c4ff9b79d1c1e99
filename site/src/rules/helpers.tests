import ./hill { Hill }
import ./square { Square }
import ./wall { Wall }

// The square that has a name such as "C4".
pub fn at(name: Str) -> Square {
  row = name[1..].to_int() else panic("{name} isn't the name of a square")
  Square { x: Int(name[0] - 'A'), y: row - 1 }
}

pub fn names(squares: [Square]) -> Text { squares.map(square => square.name()).join(" ") }

// A hill of 7 by 6, whose rock is chosen by the bits of `rocks`. It has two ewes, a spring and a
// bog. The bits of `wet` turn more of its grass into bog and springs.
pub fn rocky_hill(rocks: u64, wet: u64 = 0) -> Hill {
  var map = ""
  for y in 0..6 {
    for x in 0..7 {
      map.add(match Square { x, y }.name() {
        "C3" | "E4" => "E "
        "D3" => "S "
        "F2" => "~ "
        _ if (rocks >> (y * 7 + x)) & 1 == 1 => "# "
        _ if (wet >> (y * 7 + x)) & 1 == 1 => ["S ", "~ ", "~ "][(x + y) % 3]
        else => [". ", ": ", "* "][(x + y) % 3]
      })
    }

    map.add("\n")
  }

  Hill.read(map)
}

// A sound fold on Home Paddock, down column G and back along row 8. By hand, it has 6 lush squares,
// 15 fair and 4 thin, which make 52.
pub const first_fold: List<Wall> = [
  Wall { section: :rod, at: at("G4"), turns: 1 },
  Wall { section: :corner, at: at("G8"), is_flipped: true },
  Wall { section: :crook, at: at("C8") },
]

const nook_map = """
  # # # # # . .
  # S * * . . .
  # . E . . . .
  # . . . . . .
  # . . . . . .
  . . . . . . .
  """

// Little Nook, whose ewe is on lush grass.
pub fn nook() -> Hill {
  hill = Hill.read(nook_map, sections: [:stub, :rod, :corner]) catch _ { panic("bad map") }
  hill.painted([at("C3")], :lush)
}

// On Little Nook, the wide fold scores 14, the middle one 11 and the small one 7.
pub const wide_fold: List<Wall> = [
  Wall { section: :rod, at: at("F2") },
  Wall { section: :corner, at: at("E5"), is_flipped: true },
  Wall { section: :stub, at: at("B5"), turns: 1 },
]

pub const middle_fold: List<Wall> = [
  Wall { section: :corner, at: at("E4"), is_flipped: true },
  Wall { section: :stub, at: at("B4"), turns: 1 },
]

pub const small_fold: List<Wall> = [Wall { section: :corner, at: at("D4"), is_flipped: true }]
