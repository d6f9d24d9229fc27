// How the ball comes off a goal post.

import ./boards { board_bounce }
import ./bounce { Disc, Motion, bounce, max_change, overlap, touches }
import ./geometry { Vector, cm }
import ./path { is_between, is_clear_of_posts, longest_stride, turned_reach }
import ./pitch { ball_radius, has_room_for_ball, post_near, post_radius, top_speed }

// A stride can start in a post if a robot has pressed the ball into it. One with neither end in the
// post may still graze it, by under 4 mm unless a robot has just sped the ball up.
pub fn meets_post(from: Vector, end: Vector, post: Vector) -> Bool {
  claim if result {
    overlap(from, post, post_radius) + overlap(end, post, post_radius) > 0
  }

  claim if result and post == post_near(end) {
    not is_clear_of_posts(from) or not is_clear_of_posts(end)
  }

  proof touching_is_near(from, post)
  proof touching_is_near(end, post)
  touches(from, post, post_radius) or touches(end, post, post_radius)
}

proof fn touching_is_near(ball: Vector, post: Vector) {
  claim if touches(ball, post, post_radius) {
    (ball.x - post.x).abs() < 3 * cm and (ball.y - post.y).abs() < 3 * cm
  }
}

// Returns what a post does to a ball that meets it. A stride can go most of the way to a post's
// center, so the bounce is worked out from where they first touch.
pub fn bounce_off_post(from: Vector, ball: Disc, post: Vector) -> Motion {
  proved require is_stride_into(from, ball.at, post), ball.velocity.is_within(top_speed)
  claim result.is_within(2 * max_change)
  claim max((ball.at.x + result.x - from.x).abs(), (ball.at.y + result.y - from.y).abs())
    <= turned_reach(from, ball.at)

  met = first_touch(from, ball.at, post)
  hit = bounce(Disc { ..ball, at: met }, Disc { at: post }, post_radius, board_bounce)

  // The rest of the stride is turned just as the velocity is.
  rest = Disc { at: met, velocity: ball.at.minus(met) }
  turn = bounce(rest, Disc { at: post }, post_radius, board_bounce)
  Motion { ..hit, x: hit.x + turn.vx, y: hit.y + turn.vy }
}

spec fn is_stride_into(from: Vector, end: Vector, post: Vector) -> Bool {
  has_room_for_ball(from)
    and max((end.x - from.x).abs(), (end.y - from.y).abs()) <= longest_stride
    and post == post_near(end)
    and meets_post(from, end, post)
}

// Returns the first place on a stride at which the ball touches a post.
fn first_touch(from: Vector, end: Vector, post: Vector) -> Vector {
  proved require is_stride_into(from, end, post)
  claim is_between(result, from, end) and touches(result, post, post_radius)
  claim result == from or overlap(result, post, post_radius) <= 2

  if is_in_post(from, post) { return from }

  // Halve the part of the stride that has one end clear of the post, and the other inside it.
  var clear = 0, inside = longest_stride
  while inside - clear > 1 {
    invariant is_in_post(along(from, end, inside), post)
    invariant not is_in_post(along(from, end, clear), post)
    decreases inside - clear

    middle = (clear + inside) / 2
    if is_in_post(along(from, end, middle), post) { inside = middle } else { clear = middle }
  }

  // The two ends are now a unit apart, so the inner one is barely in the post.
  spec (outer, inner) = (along(from, end, clear).minus(post), along(from, end, inside).minus(post))
  prove (outer.x - inner.x).abs() <= 1 and (outer.y - inner.y).abs() <= 1
  prove inner.is_within(3 * cm - 1)
  prove outer.x * outer.x <= inner.x * inner.x + 6 * cm - 1
  prove outer.y * outer.y <= inner.y * inner.y + 6 * cm - 1
  prove inner.length_squared() >= (3 * cm - 2) * (3 * cm - 2)
  along(from, end, inside)
}

inline fn is_in_post(ball: Vector, post: Vector) -> Bool {
  ball.minus(post).is_shorter_than(post_radius + ball_radius)
}

// Returns a place on a stride, which is cut into parts that are no longer than a unit.
fn along(from: Vector, end: Vector, parts: Int) -> Vector {
  proved require 0 <= parts <= longest_stride
  claim is_between(result, from, end)

  Vector {
    x: from.x + (end.x - from.x) * parts / longest_stride,
    y: from.y + (end.y - from.y) * parts / longest_stride,
  }
}
