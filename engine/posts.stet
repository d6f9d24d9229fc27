// How the ball comes off a goal post. A stride can go most of the way to a post's center, so the
// bounce is worked out from where the two meet, and not from where the stride ends.

import ./bounce { Contact, Disc, Motion, max_change, overlap, squared_distance, touches }
import ./geometry { Vector, cm }
import ./path { is_between, is_clear_of_posts, longest_stride, turned_reach }
import ./pitch { has_room_for_ball, post_near, post_radius, scorer, top_speed }

const post_bounce = 12  // The sixteenths of its speed into a post that the ball keeps.

// Says whether a post acts on a stride. One can start in a post if a robot has pressed the ball
// into it, but that can't take away a goal. One with neither end in the post may still graze it, by
// under 4 mm unless a robot has just sped the ball up.
pub fn meets_post(from: Vector, end: Vector) -> Bool {
  spec near = post_near(end)
  claim if result {
    overlap(from, near, post_radius) + overlap(end, near, post_radius) > 0
  }

  claim if result { not is_clear_of_posts(from) or not is_clear_of_posts(end) }

  post = post_near(end)
  proof touching_is_near(from, post)
  proof touching_is_near(end, post)
  touches(end, post, post_radius) or scorer(end) is none and touches(from, post, post_radius)
}

// Returns what a post does to a ball, which is given as it would be at the end of its stride.
pub fn bounce_off_post(from: Vector, ball: Disc) -> Motion {
  proved require is_stride_into_post(from, ball.at), ball.velocity.is_within(top_speed)
  spec depth = overlap(ball.at, post_near(ball.at), post_radius)
  claim result.is_within(2 * max_change)
  claim if scorer(ball.at) is none {
    max((ball.at.x + result.x - from.x).abs(), (ball.at.y + result.y - from.y).abs())
      <= turned_reach(from, ball.at)
  } else {
    result.x.abs() <= depth
      and result.y.abs() <= depth
      and if ball.at.x > 0 { result.x >= 0 } else { result.x <= 0 }
  }

  // A ball that scores gets to the end of its stride, so the post only pushes it out from there.
  met = if scorer(ball.at) is none { first_touch(from, ball.at) } else { ball.at }
  contact = Contact.between(met, post_near(ball.at), post_radius)
  (out_x, out_y) = contact.push_out()

  // The post turns the rest of the stride just as it does the velocity.
  (x, y) = turn(contact, ball.at.minus(met))
  (vx, vy) = turn(contact, ball.velocity)
  Motion { x: out_x + x, y: out_y + y, vx, vy }
}

spec fn is_stride_into_post(from: Vector, end: Vector) -> Bool {
  has_room_for_ball(from)
    and max((end.x - from.x).abs(), (end.y - from.y).abs()) <= longest_stride
    and meets_post(from, end)
}

// Returns what a post adds to a movement.
inline fn turn(contact: Contact, movement: Vector) -> (Int, Int) {
  proved require movement.is_within(top_speed), contact.distance == contact.apart.length()
  claim result.0.abs() <= max_change and result.1.abs() <= max_change
  claim if movement == Vector {} { result == (0, 0) }

  // It can turn a movement from one axis to the other, but can't add to it.
  claim if contact.distance >= cm {
    max((movement.x + result.0).abs(), (movement.y + result.1).abs())
      <= movement.x.abs() + movement.y.abs()
  } by {
    spec (apart, speed) = (contact.apart, contact.inward(movement))
    only_turns(movement.x, movement.y, apart.x, apart.y, contact.distance, speed)
    only_turns(movement.y, movement.x, apart.y, apart.x, contact.distance, speed)
  }

  contact.deflection(movement, post_bounce)
}

// Returns the first place on a stride at which the ball touches the post.
fn first_touch(from: Vector, end: Vector) -> Vector {
  proved require is_stride_into_post(from, end)
  claim is_between(result, from, end) and touches(result, post_near(end), post_radius)
  claim result == from or overlap(result, post_near(end), post_radius) <= 2

  post = post_near(end)
  if touches(from, post, post_radius) { return from }

  // Halve the part of the stride that has one end clear of the post, and the other inside it.
  prove (from.x - post.x).abs() >= cm or (from.y - post.y).abs() >= cm
  prove squared_distance(from, post) > 0 and along(from, end, 0) == from
  var clear = 0, inside = longest_stride
  while inside - clear > 1 {
    invariant touches(along(from, end, inside), post, post_radius)
    invariant squared_distance(along(from, end, clear), post) >= (3 * cm) * (3 * cm)
    decreases inside - clear

    middle = (clear + inside) / 2
    proof parts_are_short(end.x - from.x, clear, middle)
    proof parts_are_short(end.y - from.y, clear, middle)
    proof misses_the_center(along(from, end, clear), along(from, end, middle), post)
    if touches(along(from, end, middle), post, post_radius) {
      inside = middle
    } else {
      clear = middle
    }
  }

  // The two ends are now a unit apart, so the inner one is barely in the post.
  spec (outer, inner) = (along(from, end, clear).minus(post), along(from, end, inside).minus(post))
  proof is_barely_inside(outer, inner)
  along(from, end, inside)
}

// Returns a place on a stride, which is cut into parts that are no longer than a unit.
fn along(from: Vector, end: Vector, parts: Int) -> Vector {
  proved require 0 <= parts <= longest_stride
  claim is_between(result, from, end)

  Vector {
    x: from.x + (end.x - from.x) * parts / longest_stride,
    y: from.y + (end.y - from.y) * parts / longest_stride,
  }
}

// Says that `along` moves by at most a unit for each part, on an axis where the stride is this
// long.
proof fn parts_are_short(length: Int, first: Int, last: Int) {
  require length.abs() <= longest_stride, 0 <= first <= last
  claim (length * last / longest_stride - length * first / longest_stride).abs() <= last - first
}

// Half a stride can't get from outside a post to its very center, where `touches` would be false.
proof fn misses_the_center(from: Vector, to: Vector, post: Vector) {
  require squared_distance(from, post) >= (3 * cm) * (3 * cm)
  require max((to.x - from.x).abs(), (to.y - from.y).abs()) <= longest_stride / 2
  claim squared_distance(to, post) > 0

  spec (x, y) = (to.x - from.x, to.y - from.y)
  prove x * x <= (2 * cm) * (2 * cm) and y * y <= (2 * cm) * (2 * cm)
  prove to != post
}

proof fn is_barely_inside(outer: Vector, inner: Vector) {
  require (outer.x - inner.x).abs() <= 1, (outer.y - inner.y).abs() <= 1
  require inner.length_squared() < (3 * cm) * (3 * cm) <= outer.length_squared()
  claim inner.length_squared() >= (3 * cm - 2) * (3 * cm - 2)

  // A move of one unit adds less than 6 cm to either square.
  prove inner.is_within(3 * cm - 1)
  prove outer.x * outer.x <= inner.x * inner.x + 6 * cm - 1
  prove outer.y * outer.y <= inner.y * inner.y + 6 * cm - 1
}

proof fn touching_is_near(ball: Vector, post: Vector) {
  claim if touches(ball, post, post_radius) {
    (ball.x - post.x).abs() < 3 * cm and (ball.y - post.y).abs() < 3 * cm
  }
}

// A ball at (x, y) from a post has the velocity (u, v), and closes on it at `speed`. Its bounce
// leaves at most all of u along x, and turns less than all of v that way.
proof fn only_turns(u: Int, v: Int, x: Int, y: Int, distance: Int, speed: Int) {
  require distance >= cm, x.abs() <= distance, x * x + y * y < (distance + 1) * (distance + 1)
  require 0 <= speed * distance <= max(0, -u * x - v * y)
  claim (u + x * (speed * (16 + post_bounce)) / (distance * 16)).abs() <= u.abs() + v.abs()

  spec square = distance * distance
  prove x * x <= square
  prove 2 * (x * y).abs() <= x * x + y * y
  prove 7 * (x * y).abs() <= 4 * square
  prove (7 * v * (x * y)).abs() <= 4 * square * v.abs()
  prove (u * (4 * square - 7 * x * x)).abs() <= 4 * square * u.abs()
  spec into = max(0, -u * x - v * y)
  prove if x >= 0 {
    0 <= x * (speed * distance) <= x * into
  } else {
    x * into <= x * (speed * distance) <= 0
  }

  prove (4 * square * u + 7 * x * (speed * distance)).abs() <= 4 * square * (u.abs() + v.abs())
}
