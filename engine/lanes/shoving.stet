// The robots' movement, as robot.stet has it, in every lane.

import ../pitch { Player, per_player, player_count, robot_radius }
import ../robot { max_x, max_y, min_spacing, shoving_rounds }
import ./arithmetic { dot, quotient, rough_square, small_root }
import ./rows { Lanes, Row, Vectors, lane_count, lanes_where, mark, per_lane, take_lowest }

pub type Place = i16 where -max_x <= it <= max_x
pub type Places = [Vectors<Place>; player_count]

// A set of pairs of robots is a number with a bit for each of these.
const pair_count = 15

const pairs: [(Player, Player); pair_count] = [
  (0, 1),
  (0, 2),
  (0, 3),
  (0, 4),
  (0, 5),
  (1, 2),
  (1, 3),
  (1, 4),
  (1, 5),
  (2, 3),
  (2, 4),
  (2, 5),
  (3, 4),
  (3, 5),
  (4, 5),
]

// The pairs in which each robot comes first, and those in which it comes second.
const as_first: [i16; player_count] = [0x001f, 0x01e0, 0x0e00, 0x3000, 0x4000, 0]
const as_second: [i16; player_count] = [0, 0x0001, 0x0022, 0x0244, 0x1488, 0x6910]

const contact = 2 * robot_radius
const max_push = robot_radius + 1

type Push = i16 where -max_push <= it <= max_push

// One pair of robots in each lane, or none, and the push on the first of them.
data Contact { pair: Row, push: Vectors<Push> }

// Puts a robot as near to a place as the rim allows, and sets its bit in `bumps` if that isn't
// there.
pub inline fn move_to(
  edit at: Vectors<Place>,
  wanted: Vectors<i16>,
  player: Player,
  edit bumps: Row,
) {
  x: [Place; lane_count] = per_lane(k => wanted.x[k].clamp(-max_x, max_x))
  y: [Place; lane_count] = per_lane(k => wanted.y[k].clamp(-max_y, max_y))
  at = Vectors { x, y }
  mark(edit bumps, player, k => ((x[k] ^ wanted.x[k]) | (y[k] ^ wanted.y[k])) != 0)
}

// Pushes apart the robots that overlap, and sets their bits in `bumps`. Returns the lanes in which
// some may still be crushed together, which is rare, and is left to the plain code.
pub simd fn shove(edit places: Places, edit bumps: Row) -> Lanes {
  var touched: Row = [0; lane_count]
  for _ in 0..shoving_rounds {
    var wanted = per_player(p => widened(places[p]))

    // Few pairs touch in any one match, so each pass takes the next pair of every lane.
    var left = pairs_within(places, contact)
    while lanes_where(k => left[k] != 0) != 0 {
      met = meet(places, take_lowest(edit left))
      touched = per_lane(k => touched[k] | met.pair[k])
      for p in 0..player_count {
        for k in 0..lane_count {
          wanted[p].x[k] += share(met.push.x[k], met.pair[k], p)
          wanted[p].y[k] += share(met.push.y[k], met.pair[k], p)
        }
      }
    }

    for p in 0..player_count { move_to(edit places[p], wanted[p], p, edit bumps) }
  }

  for p in 0..player_count {
    mark(edit bumps, p, k => (touched[k] & (as_first[p] | as_second[p])) != 0)
  }

  crushed = pairs_within(places, min_spacing)
  lanes_where(k => crushed[k] != 0)
}

// Returns each lane's pairs that are closer than `limit`, and perhaps some that almost are.
inline fn pairs_within(places: Places, limit: Int) -> Row {
  rough_limit = i16((limit * limit).ceil_div(1 << 16))
  var found: Row = [0; lane_count]
  for i in 0..pair_count {
    a = places[pairs[i].0]
    b = places[pairs[i].1]
    mark(edit found, i, k => rough_square(a.x[k] - b.x[k], a.y[k] - b.y[k]) < rough_limit)
  }

  found
}

inline fn meet(places: Places, pair: Row) -> Contact {
  a = member(places, pair, as_first)
  b = member(places, pair, as_second)
  x = per_lane(k => a.x[k] - b.x[k])
  y = per_lane(k => a.y[k] - b.y[k])
  distance = per_lane(k => small_root(dot(x[k], y[k], x[k], y[k])))
  depth = per_lane(k => max_push - (distance[k] >> 1))
  Contact {
    pair: per_lane(k => if (0 < distance[k]) & (distance[k] < contact) { pair[k] } else { 0 }),
    push: Vectors {
      x: per_lane(k => quotient(i32(x[k]) * depth[k], distance[k], max_push)),
      y: per_lane(k => quotient(i32(y[k]) * depth[k], distance[k], max_push)),
    },
  }
}

inline fn member(places: Places, pair: Row, roles: [i16; player_count]) -> Vectors<Place> {
  var at = copy places[0]
  for p in 1..player_count {
    at.x = per_lane(k => if (pair[k] & roles[p]) != 0 { places[p].x[k] } else { at.x[k] })
    at.y = per_lane(k => if (pair[k] & roles[p]) != 0 { places[p].y[k] } else { at.y[k] })
  }

  at
}

// Returns the part of a pair's push that acts on one robot.
inline fn share(push: Push, pair: i16, player: Player) -> i16 {
  if_first = if (pair & as_first[player]) != 0 { push } else { 0 }
  if (pair & as_second[player]) != 0 { -push } else { if_first }
}

inline fn widened(at: Vectors<Place>) -> Vectors<i16> {
  Vectors { x: per_lane(k => i16(at.x[k])), y: per_lane(k => i16(at.y[k])) }
}
