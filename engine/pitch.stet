// The table, the two sides, and what counts as a goal.

import ./geometry { Angle, Vector, cm, half_turn }

pub const goal_line = 120 * cm  // The goal lines are this far from the center spot, along x.
pub const side_board = 80 * cm  // The side boards are this far from it, along y.
pub const goal_post = 26 * cm   // The posts stand on the goal lines, this far to each side.
pub const goal_depth = 10 * cm
pub const post_radius = 1 * cm
pub const ball_radius = 2 * cm
pub const robot_radius = 7 * cm

pub const top_speed = 12 * cm  // The ball's. Speeds are lengths per tick.

// The table's edge slopes up all the way around, so a ball never dies in a corner. Robots can't
// climb this rim, so they can't trap the ball against a board either.
pub const rim_width = 2 * ball_radius

pub const team_size = 3
pub const player_count = 2 * team_size

pub type Shirt = Int where 1 <= it <= team_size

// A player's position in a list of all six: the home team by shirt, and then the away team.
pub type Player = Int where 0 <= it < player_count

// The home team attacks the goal at positive x.
pub table Side | attack: Angle {
  home         | 0
  away         | half_turn
}

pub fn Side.other(self) -> Side {
  if self == :home { :away } else { :home }
}

pub fn Side.player(self, shirt: Shirt) -> Player { Int(self) * team_size + shirt - 1 }

pub fn side_of(player: Player) -> Side {
  if player < team_size { :home } else { :away }
}

pub fn shirt_of(player: Player) -> Shirt { player % team_size + 1 }

pub inline fn per_player<T: Plain>(f: fn(Player) -> T) -> [T; player_count] {
  [f(0), f(1), f(2), f(3), f(4), f(5)]
}

pub inline fn per_shirt<T: Plain>(f: fn(Shirt) -> T) -> [T; team_size] { [f(1), f(2), f(3)] }

// Converts between the table's axes and a team's own, in which it always attacks positive x.
pub fn Side.view(self, place: Vector) -> Vector {
  if self == :home { place } else { place.opposite() }
}

pub fn post_near(ball: Vector) -> Vector {
  Vector {
    x: if ball.x < 0 { -goal_line } else { goal_line },
    y: if ball.y < 0 { -goal_post } else { goal_post },
  }
}

// Says whether the ball's center can be here, which is inside the boards or in a goal's mouth.
pub fn has_room_for_ball(center: Vector) -> Bool {
  half_width = if center.x.abs() + ball_radius > goal_line { goal_post } else { side_board }
  center.x.abs() + ball_radius <= goal_line + goal_depth
    and center.y.abs() + ball_radius <= half_width
}

// Says whether a point is beyond the line that `side` attacks, and between its posts.
spec fn is_in_goal(x: Int, y: Int, side: Side) -> Bool {
  (if side == :home { x > goal_line } else { x < -goal_line }) and -goal_post <= y <= goal_post
}

// Says that of every point of a ball.
pub spec fn is_wholly_in_goal(center: Vector, side: Side) -> Bool {
  every offset: Vector {
    if offset.length_squared() <= ball_radius * ball_radius {
      is_in_goal(center.x + offset.x, center.y + offset.y, side)
    }
  }
}

// Returns the side that has scored if the ball's center is here.
pub fn scorer(center: Vector) -> Side? {
  claim if has_room_for_ball(center) {
    (result == :home) == is_wholly_in_goal(center, :home)
      and (result == :away) == is_wholly_in_goal(center, :away)
  }

  claim every side: Side {
    if is_wholly_in_goal(center, side) { result == side }
  }

  // The last point of the ball to cross a line is the one that's straight behind its center.
  proof includes_point(center, Vector { x: -ball_radius }, :home)
  proof includes_point(center, Vector { x: ball_radius }, :away)

  if center.x - ball_radius > goal_line { return :home }
  if center.x + ball_radius < -goal_line { return :away }
  none
}

proof fn includes_point(center: Vector, offset: Vector, side: Side) {
  require offset.length_squared() <= ball_radius * ball_radius

  claim if is_wholly_in_goal(center, side) {
    is_in_goal(center.x + offset.x, center.y + offset.y, side)
  }
}
