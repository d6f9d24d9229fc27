// What a player can learn about the match. A program is given a `Senses`, and nothing else.

import ./geometry { Angle, Vector, cm, swing, toward }
import ./pitch {
  Player, Shirt, goal_line, player_count, robot_radius, shirt_of, side_of, team_size,
}
import ./robot { Robot, Robots }

// The cone is 45° wide, so its edges go 53 to the side for each 128 ahead.
const cone_side = 53
const cone_ahead = 128

// A bearing is measured from the way that the body faces. A distance is in centimeters.
pub data Sighting { bearing: i8, distance: i16 }

// The byte that each of a team's players sent in one tick, by shirt.
pub type Calls = [u8?; team_size]

pub data Senses {
  shirt: Shirt,
  // The player's own place in centimeters, and its heading. Each team attacks positive x.
  x: i16,
  y: i16,
  heading: Angle,
  camera: i8,      // The camera's bearing.
  recharge: u8,    // The ticks until the kicker can fire.
  has_ball: Bool,  // Whether the ball is within the kicker's reach.
  is_bumping: Bool,
  hears_whistle: Bool,  // Whether this tick is a kickoff.
  ball: Sighting?,
  goal: Sighting?,                    // The middle of the goal that it's attacking.
  teammates: [Sighting?; team_size],  // These three are by shirt.
  rivals: [Sighting?; team_size],
  heard: Calls,
}

// Returns what a player senses. `calls` is what its team sent in the tick before.
pub fn sense(
  player: Player,
  robots: Robots,
  ball: Vector,
  calls: Calls,
  is_kickoff: Bool,
) -> Senses {
  robot = robots[player]
  side = side_of(player)
  place = side.view(robot.at)
  view = View.of(player, robots)

  var teammates: [Sighting?; team_size] = [none; team_size]
  var rivals: [Sighting?; team_size] = [none; team_size]
  for i in 0..team_size {
    teammates[i] = view.sighting(robots[side.player(i + 1)].at)
    rivals[i] = view.sighting(robots[side.other().player(i + 1)].at)
  }

  var heard = copy calls
  heard[shirt_of(player) - 1] = none

  Senses {
    shirt: shirt_of(player),
    x: i16(place.x / cm),
    y: i16(place.y / cm),
    heading: robot.heading -% side.attack,
    camera: swing(robot.heading, robot.camera),
    recharge: u8(robot.recharge),
    has_ball: robot.can_reach(ball),
    is_bumping: robot.is_bumping,
    hears_whistle: is_kickoff,
    ball: view.sighting(ball),
    goal: view.sighting(side.view(Vector { x: goal_line })),
    teammates,
    rivals,
    heard,
  }
}

// The table, from where one player's camera is.
type View { eye: Vector, heading: Angle, ahead: Vector, robots: read Robots }

fn View.of(player: Player, robots: Robots) -> View {
  robot = robots[player]
  View { eye: robot.at, heading: robot.heading, ahead: toward(robot.camera, 128 * cm), robots }
}

// A thing is seen if its center is.
inline fn View.sighting(self, target: Vector) -> Sighting? {
  line = target.minus(@eye)
  if not is_in_cone(@ahead, line) { return none }
  if @robots.any(robot => blocks(robot.at.minus(@eye), line)) { return none }

  Sighting { bearing: swing(@heading, line.angle()), distance: i16(line.length() / cm) }
}

fn is_in_cone(ahead: Vector, line: Vector) -> Bool {
  ahead.cross(line).abs() * cone_ahead < ahead.dot(line) * cone_side
}

// Says whether a line of sight passes through a robot that stands between its ends. The robots that
// are right at its ends, which are the one that looks and the one that's looked at, don't count.
fn blocks(robot: Vector, line: Vector) -> Bool {
  along = line.dot(robot)
  across = line.cross(robot)
  reach = line.length_squared()
  (0 < along) & (along < reach) & (across * across < robot_radius * robot_radius * reach)
}
