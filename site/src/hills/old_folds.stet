// The old shepherd's fold on each hill. These are the best that a long search found, though they
// aren't known to be the best there are.
import ../rules/square { Square }
import ../rules/wall { Section, Turns, Wall }

fn wall(section: Section, x: Int, y: Int, turns: Turns = 0, is_flipped: Bool = false) -> Wall {
  Wall { section, at: Square { x, y }, turns, is_flipped }
}

pub const home_paddock: List<Wall> = [
  wall(:rod, 8, 4, turns: 1),
  wall(:elbow, 8, 1, turns: 1),
  wall(:crook, 6, 7, is_flipped: true),
  wall(:corner, 2, 7),
]

pub const giants_marbles: List<Wall> = [
  wall(:stub, 7, 8),
  wall(:rod, 2, 1),
  wall(:elbow, 6, 1, turns: 3),
  wall(:crook, 11, 7, turns: 3),
  wall(:dogleg, 12, 4, turns: 1, is_flipped: true),
  wall(:trough, 1, 4, turns: 1),
  wall(:stair, 4, 7),
]

pub const mire_foot: List<Wall> = [
  wall(:stub, 1, 3, turns: 1),
  wall(:rod, 0, 6, turns: 1),
  wall(:elbow, 9, 5, turns: 2),
  wall(:crook, 13, 1, turns: 3, is_flipped: true),
  wall(:anvil, 13, 5, turns: 3),
  wall(:adder, 9, 0, turns: 2, is_flipped: true),
  wall(:thorn, 9, 9, turns: 1, is_flipped: true),
  wall(:corner, 0, 10),
  wall(:stair, 6, 6, turns: 1),
  wall(:swan, 4, 9, is_flipped: true),
]

pub const raven_scar: List<Wall> = [
  wall(:stub, 3, 12),
  wall(:rod, 14, 0),
  wall(:elbow, 11, 0, turns: 1),
  wall(:crook, 3, 8, turns: 3),
  wall(:dogleg, 13, 6, is_flipped: true),
  wall(:anvil, 6, 12, turns: 2),
  wall(:trough, 1, 11, turns: 1),
  wall(:adder, 17, 1, turns: 3, is_flipped: true),
  wall(:thorn, 9, 12),
  wall(:corner, 17, 6, turns: 3),
  wall(:stair, 13, 9),
  wall(:swan, 2, 5),
]

pub const two_springs: List<Wall> = [
  wall(:stub, 6, 0),
  wall(:rod, 11, 0),
  wall(:elbow, 1, 1, turns: 1),
  wall(:crook, 4, 11),
  wall(:dogleg, 4, 0, is_flipped: true),
  wall(:anvil, 12, 9),
  wall(:trough, 0, 5, turns: 1),
  wall(:adder, 15, 0, turns: 2),
  wall(:thorn, 16, 4, turns: 1),
  wall(:corner, 16, 9, turns: 3),
  wall(:stair, 2, 8),
  wall(:swan, 8, 10, turns: 1),
]

pub const bare_tops: List<Wall> = [
  wall(:stub, 13, 0),
  wall(:rod, 8, 10),
  wall(:elbow, 3, 1, turns: 1),
  wall(:crook, 15, 8, turns: 3, is_flipped: true),
  wall(:dogleg, 15, 5, turns: 1),
  wall(:anvil, 6, 1, turns: 2),
  wall(:trough, 16, 1, turns: 3),
  wall(:adder, 10, 0, turns: 2, is_flipped: true),
  wall(:thorn, 3, 5, turns: 3, is_flipped: true),
  wall(:corner, 15, 12, turns: 3),
  wall(:stair, 11, 11),
  wall(:swan, 4, 9, turns: 1, is_flipped: true),
]

pub const the_stray: List<Wall> = [
  wall(:stub, 1, 9, turns: 1),
  wall(:rod, 11, 12),
  wall(:elbow, 7, 10),
  wall(:crook, 11, 7, turns: 1, is_flipped: true),
  wall(:dogleg, 4, 9, is_flipped: true),
  wall(:anvil, 8, 12, turns: 2),
  wall(:trough, 13, 10),
  wall(:adder, 16, 5, is_flipped: true),
  wall(:thorn, 6, 0, turns: 2),
  wall(:corner, 1, 0, turns: 1),
  wall(:stair, 8, 3),
  wall(:swan, 11, 3, is_flipped: true),
]

pub const black_moss: List<Wall> = [
  wall(:stub, 5, 7, turns: 1),
  wall(:rod, 11, 5, turns: 1),
  wall(:elbow, 12, 0, turns: 1),
  wall(:crook, 17, 5, turns: 3, is_flipped: true),
  wall(:dogleg, 4, 0),
  wall(:anvil, 1, 0),
  wall(:trough, 4, 10),
  wall(:adder, 16, 10, is_flipped: true),
  wall(:thorn, 0, 4, turns: 1, is_flipped: true),
  wall(:corner, 16, 0, turns: 2),
  wall(:stair, 13, 8),
  wall(:swan, 6, 4, turns: 1),
]
