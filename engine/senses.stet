// What a player can learn about the match. A program is given a `Senses`, and nothing else.

import ./geometry { Angle, Vector, cm, swing, toward }
import ./pitch {
  Player, Shirt, Side, goal_line, has_room_for_ball, per_shirt, player_count, robot_radius,
  shirt_of, side_of, team_size,
}
import ./robot { Robot, Robots }

// The cone is 45° wide, so its edges go 53 to the side for each 128 ahead.
pub const cone_side = 53
pub const cone_ahead = 128

// A bearing is measured from the way that the body faces. A distance is in centimeters.
pub data Sighting { bearing: i8, distance: i16 }

const nobody: [Sighting?; team_size] = [none; team_size]

// The byte that each of a team's players sent in one tick, by shirt.
pub type Calls = [u8?; team_size]

pub data Senses {
  shirt: Shirt,
  // The player's own place in centimeters, and its heading. Each team attacks positive x.
  x: i16,
  y: i16,
  heading: Angle,
  camera: i8,      // The camera's bearing.
  recharge: u8,    // The ticks until the kicker can fire.
  has_ball: Bool,  // Whether the ball is within the kicker's reach.
  is_bumping: Bool,
  hears_whistle: Bool,  // Whether this tick is a kickoff.
  ball: Sighting?,
  goal: Sighting?,                    // The middle of the goal that it's attacking.
  teammates: [Sighting?; team_size],  // These three are by shirt.
  rivals: [Sighting?; team_size],
  heard: Calls,
}

// Returns what a player senses. `calls` is what its team sent in the tick before.
pub fn sense(
  player: Player,
  robots: Robots,
  ball: Vector,
  calls: Calls,
  is_kickoff: Bool,
) -> Senses {
  require has_room_for_ball(ball)

  claim never panics

  spec robot = robots[player]
  spec goal = goal_of(side_of(player))

  // The camera shows where a thing is if it can be seen, and says nothing about it otherwise.
  claim result.ball == if can_see(player, robots, ball) { locate(robot, ball) } else { none }
  claim result.goal == if can_see(player, robots, goal) { locate(robot, goal) } else { none }
  claim every other: Player {
    result.sighting_of(other, by_player: player)
      == if can_see(player, robots, robots[other].at) {
        locate(robot, robots[other].at)
      } else {
        none
      }
  }

  // The rest doesn't depend on the other robots.
  claim Senses { ..result, ball: none, goal: none, teammates: nobody, rivals: nobody }
    == feel(player, robot, robot.can_reach(ball), calls, is_kickoff)

  side = side_of(player)
  view = View.of(player, robots)
  Senses {
    ..feel(player, robots[player], robots[player].can_reach(ball), calls, is_kickoff),
    ball: view.sighting(ball),
    goal: view.sighting(goal_of(side)),
    teammates: view.team(side),
    rivals: view.team(side.other()),
  }
}

// Returns what a player would sense with its camera covered.
fn feel(player: Player, robot: Robot, has_ball: Bool, calls: Calls, is_kickoff: Bool) -> Senses {
  side = side_of(player)
  place = side.view(robot.at)
  var heard = copy calls
  heard[shirt_of(player) - 1] = none

  Senses {
    shirt: shirt_of(player),
    x: i16(place.x / cm),
    y: i16(place.y / cm),
    heading: robot.heading -% side.attack,
    camera: swing(robot.heading, robot.camera),
    recharge: u8(robot.recharge),
    has_ball,
    is_bumping: robot.is_bumping,
    hears_whistle: is_kickoff,
    ball: none,
    goal: none,
    teammates: nobody,
    rivals: nobody,
    heard,
  }
}

// Returns the middle of the goal that a side attacks.
pub fn goal_of(side: Side) -> Vector { side.view(Vector { x: goal_line }) }

// Returns a sighting by its place among the cells: the ball, the goal, teammates and rivals.
pub spec fn Senses.thing(self, thing: Int) -> Sighting? {
  require 0 <= thing < 2 + player_count

  if thing == 0 { return @ball }
  if thing == 1 { return @goal }
  if thing < 5 { @teammates[thing - 2] } else { @rivals[thing - 5] }
}

// Returns what a program reads from a sensor's cell, as PROGRAMS.md lists them.
pub spec fn Senses.cell(self, cell: Int) -> i16 {
  match cell {
    1 => i16(@shirt)
    2 => @x
    3 => @y
    4 => @heading
    5 => @camera
    6 => @recharge
    7 => i16(Int(@has_ball))
    8 => i16(Int(@is_bumping))
    9 => i16(Int(@hears_whistle))
    10..=33 => cell_of(@thing((cell - 10) / 3), (cell - 10) % 3)
    34..=36 => if @heard[cell - 34] is some(byte) { byte } else { -1 }
    else => 0
  }
}

// A sighting has three cells: whether the thing is seen, its bearing and its distance.
pub spec fn cell_of(sighting: Sighting?, part: Int) -> i16 {
  seen = sighting else return 0
  if part == 0 { 1 } else if part == 1 { seen.bearing } else { seen.distance }
}

pub spec fn Senses.sighting_of(self, other: Player, by_player: Player) -> Sighting? {
  (if side_of(other) == side_of(by_player) { @teammates } else { @rivals })[shirt_of(other) - 1]
}

// The rule of sight: the target is in the player's cone, and no robot is in the way.
pub spec fn can_see(player: Player, robots: Robots, target: Vector) -> Bool {
  is_in_sight(robots[player].at, toward(robots[player].camera, 128 * cm), robots, target)
}

// What a player's camera makes of a thing.
pub spec fn sight_of(player: Player, robots: Robots, target: Vector) -> Sighting? {
  require target.is_within(128 * cm)

  if can_see(player, robots, target) { locate(robots[player], target) } else { none }
}

spec fn is_in_sight(eye: Vector, ahead: Vector, robots: Robots, target: Vector) -> Bool {
  x = target.x - eye.x
  y = target.y - eye.y
  forward = ahead.x * x + ahead.y * y
  sideways = ahead.x * y - ahead.y * x
  -53 * forward < 128 * sideways < 53 * forward and every robot in robots {
    not is_in_the_way(robot.at.x - eye.x, robot.at.y - eye.y, x, y)
  }
}

// The robot is nearest to the line somewhere between the line's ends, and there it's less than its
// own radius away. All the places are measured from the eye.
pub spec fn is_in_the_way(robot_x: Int, robot_y: Int, x: Int, y: Int) -> Bool {
  across = x * robot_y - y * robot_x
  0 < x * robot_x + y * robot_y < x * x + y * y
    and across * across < robot_radius * robot_radius * (x * x + y * y)
}

// The table, from where one player's camera is.
type View { viewer: read Robot, ahead: Vector, robots: read Robots }

fn View.of(player: Player, robots: Robots) -> View {
  View { viewer: robots[player], ahead: toward(robots[player].camera, 128 * cm), robots }
}

inline fn View.team(self, side: Side) -> [Sighting?; team_size] {
  per_shirt(shirt => @sighting(@robots[side.player(shirt)].at))
}

// A thing is seen if its center is.
inline fn View.sighting(self, target: Vector) -> Sighting? {
  require target.is_within(128 * cm)

  claim result
    == if is_in_sight(@viewer.at, @ahead, @robots, target) { locate(@viewer, target) } else { none }

  line = target.minus(@viewer.at)
  if not is_in_cone(@ahead, line) { return none }
  if @robots.any(robot => blocks(robot.at.minus(@viewer.at), line)) { return none }

  locate(@viewer, target)
}

fn locate(viewer: Robot, target: Vector) -> Sighting {
  require target.is_within(128 * cm)

  claim never panics

  line = target.minus(viewer.at)
  Sighting { bearing: swing(viewer.heading, line.angle()), distance: i16(line.length() / cm) }
}

fn is_in_cone(ahead: Vector, line: Vector) -> Bool {
  ahead.cross(line).abs() * cone_ahead < ahead.dot(line) * cone_side
}

// Says whether a line of sight passes through a robot that stands between its ends. The robots that
// are right at its ends, which are the one that looks and the one that's looked at, don't count.
fn blocks(robot: Vector, line: Vector) -> Bool {
  along = line.dot(robot)
  across = line.cross(robot)
  reach = line.length_squared()
  (0 < along) & (along < reach) & (across * across < robot_radius * robot_radius * reach)
}
