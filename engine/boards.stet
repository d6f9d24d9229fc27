// How the boards keep the ball on the table.

import ./bounce { Motion }
import ./geometry { Length }
import ./pitch { ball_radius, goal_depth, goal_line, goal_post, side_board }

pub const board_bounce = 12  // The sixteenths of its speed into a board that the ball keeps.

// A ball that's already in a goal's mouth meets the side of the goal. Any other ball that's wide of
// the mouth meets the end board.
pub inline fn inside_boards(ball: Motion, was_in_mouth: Bool) -> Motion {
  proved require ball.is_within(1 << 28)

  is_wide = not was_in_mouth and ball.y.abs() + ball_radius > goal_post
  half_length = if is_wide { goal_line } else { goal_line + goal_depth }
  (x, vx) = rebound(ball.x, ball.vx, half_length - ball_radius)

  half_width = if x.abs() + ball_radius > goal_line { goal_post } else { side_board }
  (y, vy) = rebound(ball.y, ball.vy, half_width - ball_radius)
  Motion { x, y, vx, vy }
}

// Returns the ball's place and speed along one axis, between boards at `limit` and `-limit`.
inline fn rebound(place: Int, speed: Int, limit: Length) -> (Int, Int) {
  if place.abs() <= limit { return (place, speed) }

  is_outward = speed.sign() == place.sign()
  (place.sign() * limit, if is_outward { -speed * board_bounce / 16 } else { speed })
}
