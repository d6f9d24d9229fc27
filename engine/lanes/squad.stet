// A team's three players in all of its matches, and what each of them senses and does in one.

import ../geometry { Vector, toward }
import ../machine { Variable }
import ../pitch { Side, has_room_for_ball, per_player, per_shirt, team_size }
import ../robot { Orders, Robot, kick_of }
import ../senses { Calls, Senses, sense }
import ./bodies { Body, steered }
import ./rows { Lane, Row, lane_count }
import ./shoving { Spots }
import ./tables { TableView }

// A player's shirt, less one.
pub type Member = Int where 0 <= it < team_size

// A byte, or -1 for silence.
pub type Call = i16 where -1 <= it <= 255

// `kept` has a row for each of `variables`, which are those that its program may read before it has
// set them.
pub data Mate {
  body: Body,
  call: [Call; lane_count] = [-1; lane_count],  // What it said in the tick before.
  variables: List<Variable>,
  kept: List<Row>,
} where variables.size == kept.size

pub type Squad = [Mate; team_size]

// Returns a player as it is at the first kickoff.
pub fn Mate.new(side: Side, take variables: List<Variable>) -> Mate {
  claim result.variables == variables

  facing: Row = [side.attack; lane_count]
  kept = List.filled(variables.size, [i16(0); lane_count])
  Mate { body: Body { heading: facing, camera: facing }, variables, kept }
}

// The other has to keep the same variables.
pub fn Mate.copy_from(edit self, other: Mate) {
  require @kept.size == other.kept.size

  @body = other.body
  @call = other.call
  @kept.copy_from(other.kept)
}

// All that a player has to go by in one match.
pub spec data Knowledge { senses: Senses, memory: List<i16> }

pub spec fn knowledge_of(
  member: Member,
  side: Side,
  squad: Squad,
  k: Lane,
  table: TableView,
) -> Knowledge {
  require has_room_for_ball(table.ball)

  Knowledge {
    senses: senses_of(member, side, squad, k, table),
    memory: squad[member].kept.map(row => row[k]),
  }
}

// These are the plain code's senses, with the calls that its own team made in the tick before.
pub spec fn senses_of(
  member: Member,
  side: Side,
  squad: Squad,
  k: Lane,
  table: TableView,
) -> Senses {
  require has_room_for_ball(table.ball)

  player = side.player(member + 1)
  pose = squad[member].body.robot(k, Spots {})
  robots = per_player(p => Robot { ..pose, at: table.robots[p] })
  senses = sense(player, robots, table.ball, calls_in(k, squad), table.ruling == :kickoff)
  Senses { ..senses, is_bumping: (table.bumps >> player) & 1 == 1 }
}

pub spec fn calls_in(k: Lane, squad: Squad) -> Calls {
  per_shirt(shirt => u8.of(squad[shirt - 1].call[k]))
}

// What comes of a player's orders: its robot apart from its place, and the movements that it gives
// itself and the ball.
pub spec data Effect { pose: Robot, travel: Vector, kick: Vector }

// Where play has stopped, the next tick is a kickoff, with no orders.
pub spec fn effect_of(
  orders: Orders,
  pose: Robot,
  member: Member,
  side: Side,
  table: TableView,
) -> Effect {
  is_stopped = table.ruling.stops_play()
  fired = orders.kick > 0 and pose.recharge == 0 and not is_stopped
  recharge = if fired { 29 } else { max(pose.recharge - 1, 0) }
  moving = steered(Robot { ..pose, recharge }, orders)
  lined_up = Robot { ..moving, heading: side.attack, camera: side.attack, speed: 0 }
  Effect {
    pose: if is_stopped { lined_up } else { moving },
    travel: toward(moving.heading, moving.speed),
    kick: kick_of(
      Robot { ..pose, at: table.robots[side.player(member + 1)] },
      fired,
      orders,
      table.ball,
    ),
  }
}
