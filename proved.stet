// Rules that compare one call with another.

import ./engine/bounce { Disc }
import ./engine/geometry { Vector, cm }
import ./engine/path { Step, is_between, is_stride }
import ./engine/pitch { Player, Side, has_room_for_ball, is_wholly_in_goal, scorer, side_of }
import ./engine/referee { Watch, is_near }
import ./engine/robot { Robots }
import ./engine/senses { Calls, can_see, goal_of, sense }

// Says that a thing is out of sight on both tables, or is seen in the same place on both.
spec fn looks_the_same(player: Player, a: Robots, on_a: Vector, b: Robots, on_b: Vector) -> Bool {
  if can_see(player, a, on_a) {
    can_see(player, b, on_b) and on_a == on_b
  } else {
    not can_see(player, b, on_b)
  }
}

// A player can't tell two tables apart by anything that it can't see or touch. That includes where
// the hidden things are, and every other robot's heading, camera, speed and charge.
pub proof fn hidden_things_stay_hidden(
  player: Player,
  a: Robots,
  ball_a: Vector,
  b: Robots,
  ball_b: Vector,
  calls: Calls,
  is_kickoff: Bool,
) {
  require has_room_for_ball(ball_a), has_room_for_ball(ball_b)
  require a[player] == b[player]
  require looks_the_same(player, a, ball_a, b, ball_b)
  require looks_the_same(player, a, goal_of(side_of(player)), b, goal_of(side_of(player)))
  require every other: Player { looks_the_same(player, a, a[other].at, b, b[other].at) }

  spec on_a = sense(player, a, ball_a, calls, is_kickoff)
  spec on_b = sense(player, b, ball_b, calls, is_kickoff)

  claim if a[player].can_reach(ball_a) == b[player].can_reach(ball_b) { on_a == on_b }

  prove every other: Player {
    on_a.sighting_of(other, player) == on_b.sighting_of(other, player)
  }

  // Naming each player covers every place in `teammates` and `rivals`.
  prove on_a.sighting_of(0, player) == on_b.sighting_of(0, player)
  prove on_a.sighting_of(1, player) == on_b.sighting_of(1, player)
  prove on_a.sighting_of(2, player) == on_b.sighting_of(2, player)
  prove on_a.sighting_of(3, player) == on_b.sighting_of(3, player)
  prove on_a.sighting_of(4, player) == on_b.sighting_of(4, player)
  prove on_a.sighting_of(5, player) == on_b.sighting_of(5, player)
}

// If the whole ball is in the goal at any moment of a stride, it's still there after the bounces.
pub proof fn no_goal_is_missed(
  from: Vector,
  step: Step,
  to: Vector,
  robots: [Disc],
  on_the_way: Vector,
  side: Side,
) {
  require is_stride(from, step, to, robots), scorer(from) is none, has_room_for_ball(to)
  require is_between(on_the_way, from, Vector { x: from.x + step.x, y: from.y + step.y })

  claim if is_wholly_in_goal(on_the_way, side) { is_wholly_in_goal(to, side) }

  prove if is_wholly_in_goal(on_the_way, side) { scorer(on_the_way) == side }
}

// Play can't go on through 200 ticks, which is 10 seconds, with the ball under 10 cm from one
// place. `watches` has the referee's before each of those ticks, and then the one after the last.
pub proof fn a_still_ball_is_soon_stuck(balls: [Vector], watches: [Watch], place: Vector) {
  require watches.size == balls.size + 1, watches[0].ticks >= 0
  require every i in 0..balls.size {
    is_near(balls[i], place, 10 * cm) and watches[i + 1].follows(watches[i], balls[i], :play_on)
  }

  claim balls.size < 200

  // The mark moves once at most, since it's then within 20 cm of wherever the ball goes.
  spec last = watches[balls.size]
  claim last.ticks >= balls.size
    or is_near(last.mark, place, 10 * cm) and last.ticks >= max(0, balls.size - 100)
  claim balls.size == 0 or last.ticks < 100

  if balls.last() is some(ball) {
    a_still_ball_is_soon_stuck(balls[..balls.size - 1], watches[..balls.size], place)
    both_are_near(ball, watches[balls.size - 1].mark, place)
  }
}

proof fn both_are_near(a: Vector, b: Vector, place: Vector) {
  claim if is_near(a, place, 10 * cm) and is_near(b, place, 10 * cm) { is_near(a, b, 20 * cm) }

  spec (x, y) = (a.x + b.x - 2 * place.x, a.y + b.y - 2 * place.y)
  prove x * x + y * y >= 0
}
