// The part of a link that carries a hill.
import codec
import json { Json }
import ./made { Made }
import ./plan { Plan }
import ../rules/hill { Ground }
import ../rules/square { Square }
import ../rules/wall { Section, Turns, Wall }

// A plan, made short enough for a link. Links that people have sent must go on working, so this
// counts as saved.
data Packed {
  title: Text,
  ground: List<List<u8>>,
  ewes: List<Square>,
  sections: List<Section>,
  walls: List<(Section, Int, Int, Turns, Bool)>,
}

Packed is Json { is_saved = true }

// A kind of ground is written as its place in this list.
const grounds: List<Ground> = [:thin, :fair, :lush, :spring, :bog, :cliff, :boulder]

fn number_of(ground: Ground) -> u8 { u8(grounds.find(ground) else panic("every kind is listed")) }

fn pack(plan: Plan) -> Packed {
  Packed {
    title: plan.title,
    ground: plan.ground.map(row => row.map(ground => number_of(ground))),
    ewes: plan.ewes,
    sections: plan.sections,
    walls: plan.walls.map(it => (it.section, it.at.x, it.at.y, it.turns, it.is_flipped)),
  }
}

fn unpack(packed: Packed) -> Plan? {
  claim every plan: Plan {
    if packed == pack(plan) { result == plan }
  }

  if packed.ground.any(row => row.any(number => number >= grounds.size)) { return none }
  Plan {
    title: packed.title,
    ground: packed.ground.map(row => row.map(number => grounds[number])),
    ewes: packed.ewes,
    sections: packed.sections,
    walls: packed.walls.map(((section, x, y, turns, is_flipped)) => {
      Wall { section, at: Square { x, y }, turns, is_flipped }
    }),
  }
}

// `code_for` writes this and `hill_in` reads it, so a friend gets exactly the hill that was
// finished.
spec fn carries(code: Str, plan: Plan) -> Bool {
  codec.base64_decoded_strict(code, codec.base64_url_safe) is some(bytes)
    and json.spells(bytes, pack(plan))
}

pub fn code_for(made: Made) -> Text {
  claim carries(result, made.plan)

  text = json.encode(pack(made.plan))
  codec.base64_url(text)
}

pub type BadLink = unreadable | not_finished

pub fn hill_in(code: Str) -> Made {
  claim every made: Made {
    if carries(code, made.plan) { succeeds and result == made }
  }

  plan = plan_in(code) else fail BadLink.unreadable
  Made.from_plan(plan) else fail BadLink.not_finished
}

fn plan_in(code: Str) -> Plan? {
  claim every plan: Plan {
    if carries(code, plan) { result == plan }
  }

  bytes = try codec.from_base64_exact(code, codec.base64_url_safe)
  unpack(try json.try_decode<Packed>(try bytes.utf8()))
}
