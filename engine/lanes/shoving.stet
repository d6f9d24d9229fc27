// The robots' movement, as robot.stet has it, in every lane.

import ../geometry { Vector }
import ../pitch { Player, per_player, player_count, robot_radius }
import ../robot { max_push, max_x, max_y, min_spacing, shoving_rounds }
import ./arithmetic { cut, rough_square }
import ./rows {
  Lane, Lanes, Row, Vectors, floats, has_lane, lane_count, lanes_where, lengths, set_bit, per_lane,
  ratio, take_lowest,
}

pub type Place = i16 where -max_x <= it <= max_x
pub type SidePlace = i16 where -max_y <= it <= max_y

// Where one robot is in each lane.
pub data Spots {
  x: [Place; lane_count] = [0; lane_count],
  y: [SidePlace; lane_count] = [0; lane_count],
}

pub type Places = [Spots; player_count]

pub inline fn place_in(k: Lane, at: Spots) -> Vector { Vector { x: at.x[k], y: at.y[k] } }

pub inline fn places_in(k: Lane, robots: Places) -> [Vector; player_count] {
  per_player(p => place_in(k, robots[p]))
}

// A set of pairs of robots is a number with a bit for each of these.
const pair_count = 15

const pairs: [(Player, Player); pair_count] = [
  (0, 1),
  (0, 2),
  (0, 3),
  (0, 4),
  (0, 5),
  (1, 2),
  (1, 3),
  (1, 4),
  (1, 5),
  (2, 3),
  (2, 4),
  (2, 5),
  (3, 4),
  (3, 5),
  (4, 5),
]

// The pairs in which each robot comes first, and those in which it comes second.
const as_first: [i16; player_count] = [0x001f, 0x01e0, 0x0e00, 0x3000, 0x4000, 0]
const as_second: [i16; player_count] = [0, 0x0001, 0x0022, 0x0244, 0x1488, 0x6910]

const contact = 2 * robot_radius

type Gap = i16 where -2 * max_x <= it <= 2 * max_x
type Push = i16 where -max_push <= it <= max_push

// A lane that has more pairs touching than this is left to the plain code.
const max_contacts = 6

// One pair of robots in each lane, or none, and how far the first of them is from the second.
data Contact { pair: Row, apart: Vectors<Gap> }

// A pair that does touch in each lane, or none, and the push on the first of them.
data Shove { pair: Row, push: Vectors<Push> }

// Puts a robot as near to a place as the rim allows, and sets its bit in `bumps` if that isn't
// there.
pub inline fn move_to(edit at: Spots, wanted: Vectors<i16>, player: Player, edit bumps: Row) {
  x: [Place; lane_count] = per_lane(k => wanted.x[k].clamp(-max_x, max_x))
  y: [SidePlace; lane_count] = per_lane(k => wanted.y[k].clamp(-max_y, max_y))
  at = Spots { x, y }
  set_bit(edit bumps, player, k => ((x[k] ^ wanted.x[k]) | (y[k] ^ wanted.y[k])) != 0)
}

// Pushes apart the robots that overlap, and sets their bits in `bumps`. Returns the lanes in which
// too many touch, or some may still be crushed together. That's rare, and is left to the plain
// code.
pub simd fn shove(edit places: Places, edit bumps: Row) -> Lanes {
  nothing: Row = [0; lane_count]
  var contacts = [Contact {
    pair: nothing,
    apart: Vectors { x: [0; lane_count], y: [0; lane_count] },
  }; max_contacts]

  var shoves = [Shove {
    pair: nothing,
    push: Vectors { x: [0; lane_count], y: [0; lane_count] },
  }; max_contacts]

  var touched = copy nothing, crowded: Lanes = 0
  for _ in 0..shoving_rounds {
    // Few pairs touch in any one match, so each contact has the next pair of every lane. The stages
    // have a short loop each, since the processor can then overlap their passes.
    var left = pairs_within(places, contact), count = 0
    while count < max_contacts and lanes_where(k => left[k] != 0) != 0 {
      contacts[count] = contact_of(take_lowest(edit left), places)
      count += 1
    }

    crowded |= lanes_where(k => left[k] != 0)
    for i in 0..count {
      shoves[i] = contacts[i].shove()
      touched = per_lane(k => touched[k] | shoves[i].pair[k])
    }

    for i in count..max_contacts { shoves[i].pair = nothing }
    if count <= 3 {
      push_all(3, shoves, edit places, edit bumps)
    } else if count == 4 {
      push_all(4, shoves, edit places, edit bumps)
    } else {
      push_all(max_contacts, shoves, edit places, edit bumps)
    }
  }

  for p in 0..player_count {
    set_bit(edit bumps, p, k => (touched[k] & (as_first[p] | as_second[p])) != 0)
  }

  crushed = pairs_within(places, min_spacing)
  crowded | lanes_where(k => crushed[k] != 0)
}

// Each call is compiled for its own `count`, which also shows that the sums fit.
inline fn push_all(
  count: Int,
  shoves: [Shove; max_contacts],
  edit places: Places,
  edit bumps: Row,
) {
  for p in 0..player_count {
    wanted = Vectors {
      x: per_lane(
        k => places[p].x[k] + total(count, i => share(shoves[i].push.x[k], shoves[i].pair[k], p))
      ),
      y: per_lane(
        k => places[p].y[k] + total(count, i => share(shoves[i].push.y[k], shoves[i].pair[k], p))
      ),
    }

    move_to(edit places[p], wanted, p, edit bumps)
  }
}

inline fn total(count: Int, push: fn(Int) -> Push) -> i16 {
  push(0)
    + push(1)
    + push(2)
    + (if count > 3 { push(3) } else { 0 })
    + if count > 4 { push(4) + push(5) } else { 0 }
}

// Returns each lane's pairs that are closer than `limit`, and perhaps some that almost are.
inline fn pairs_within(places: Places, limit: Int) -> Row {
  rough_limit = i16((limit * limit).ceil_div(1 << 16))
  var found: Row = [0; lane_count]
  for i in 0..pair_count {
    a = places[pairs[i].0]
    b = places[pairs[i].1]
    set_bit(edit found, i, k => rough_square(a.x[k] - b.x[k], a.y[k] - b.y[k]) < rough_limit)
  }

  found
}

inline fn contact_of(pair: Row, places: Places) -> Contact {
  a = member(places, pair, as_first)
  b = member(places, pair, as_second)
  Contact {
    pair,
    apart: Vectors { x: per_lane(k => a.x[k] - b.x[k]), y: per_lane(k => a.y[k] - b.y[k]) },
  }
}

inline fn Contact.shove(self) -> Shove {
  x = floats(k => @apart.x[k])
  y = floats(k => @apart.y[k])
  distance = lengths(x, y)
  scale = per_lane(k => ratio(F32(max_push) - (distance[k] * 0.5).trunc(), distance[k]))
  touching = lanes_where(k => (0.0 < distance[k]) & (distance[k] < F32(contact)))
  Shove {
    pair: per_lane(k => if has_lane(touching, k) { @pair[k] } else { 0 }),
    push: Vectors {
      x: per_lane(k => cut(x[k] * scale[k], max_push)),
      y: per_lane(k => cut(y[k] * scale[k], max_push)),
    },
  }
}

inline fn member(places: Places, pair: Row, roles: [i16; player_count]) -> Spots {
  var at = copy places[0]
  for p in 1..player_count {
    at.x = per_lane(k => if (pair[k] & roles[p]) != 0 { places[p].x[k] } else { at.x[k] })
    at.y = per_lane(k => if (pair[k] & roles[p]) != 0 { places[p].y[k] } else { at.y[k] })
  }

  at
}

// Returns the part of a pair's push that acts on one robot.
inline fn share(push: Push, pair: i16, player: Player) -> Push {
  if_first = if (pair & as_first[player]) != 0 { push } else { 0 }
  if (pair & as_second[player]) != 0 { -push } else { if_first }
}
