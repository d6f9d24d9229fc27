import math { tau }

import ./helpers { place, robot_at }
import ./pitch { per_player }

const silence: Calls = [none; team_size]

// The first player is on the center spot, facing the goal, and the others are well behind it.
fn scene() -> Robots {
  per_player(i => if i == 0 { robot_at(0, 0) } else { robot_at(-100, 20 * i - 60) })
}

fn first_player(robots: Robots, ball: Vector) -> Senses { sense(0, robots, ball, silence, false) }

test "the camera sees a cone of 45 degrees" {
  expect first_player(scene(), place(50, 0)).ball == Sighting { bearing: 0, distance: 50 }
  expect first_player(scene(), place(100, -41)).ball == Sighting { bearing: -16, distance: 108 }
  outside = each(place(100, 42), place(100, -42), place(0, 50), place(-50, 0))
  expect first_player(scene(), outside).ball is none
}

test "the cone turns with the camera, and bearings stay with the body" {
  var robots = scene()
  robots[0].camera = 64
  senses = first_player(robots, place(0, 50))
  expect senses.ball == Sighting { bearing: 64, distance: 50 }
  expect senses.camera == 64 and senses.goal is none
}

test "a player of either team hides what's behind it" {
  var robots = scene()
  blocker = each(1, 4)
  robots[blocker] = robot_at(30, 0)
  robots[5] = robot_at(90, 0)
  senses = first_player(robots, place(60, 10))
  expect senses.ball is none and senses.goal is none and senses.rivals[2] is none

  seen = if blocker == 1 { senses.teammates } else { senses.rivals }
  expect seen[1] == Sighting { bearing: 0, distance: 30 }
  expect first_player(robots, each(place(60, 16), place(20, 0))).ball is not none
}

test "the edge of a player that's outside the cone still blocks the view" {
  var robots = scene()
  robots[3] = robot_at(18, 10)
  senses = first_player(robots, place(90, 30))
  expect senses.rivals[0] is none and senses.ball is none
}

test "a player hears its teammates, and not itself" {
  expect sense(4, scene(), place(0, 9), [7, 8, 0], false).heard == [7, none, 0]
}

data Pose {
  x: Int where -109 * cm <= it <= 109 * cm,
  y: Int where -69 * cm <= it <= 69 * cm,
  heading: Angle,
  camera: Angle,
}

fn Pose.place(self) -> Vector { Vector { x: @x, y: @y } }

fn posed(poses: [Pose; player_count]) -> Robots {
  per_player(i => Robot {
    at: poses[i].place(),
    heading: poses[i].heading,
    camera: poses[i].camera,
  })
}

// A plain model, in floats and degrees. It returns none when the answer is too close to call.
fn is_plainly_seen(eye: Pose, target: Pose, others: [Pose]) -> Bool? {
  dx = F64(target.x - eye.x)
  dy = F64(target.y - eye.y)
  distance = (dx * dx + dy * dy).sqrt()
  if distance == 0.0 { return false }

  turns = dy.atan2(dx) / tau - F64(eye.camera) / 256.0
  degrees_off = (turns - turns.round()).abs() * 360.0
  if (degrees_off - 22.5).abs() < 0.05 { return none }
  if degrees_off > 22.5 { return false }

  for other in others {
    ox = F64(other.x - eye.x)
    oy = F64(other.y - eye.y)
    share = (ox * dx + oy * dy) / (dx * dx + dy * dy)
    miss = ((ox - share * dx).powi(2) + (oy - share * dy).powi(2)).sqrt() / F64(cm)
    if (miss - 7.0).abs() < 0.001 { return none }
    if 0.0 < share < 1.0 and miss < 7.0 { return false }
  }

  true
}

test "sight agrees with a plain model" (poses: [Pose; player_count], ball: Pose, player: Player) {
  for camera in 0..256 by 15 {
    var turned = copy poses
    turned[player].camera = poses[player].camera +% u8(camera)
    senses = sense(player, posed(turned), ball.place(), silence, false)
    if is_plainly_seen(turned[player], ball, turned) is some(is_seen) {
      expect (senses.ball is not none) == is_seen
    }

    for other, pose in turned {
      team = if other / 3 == player / 3 { senses.teammates } else { senses.rivals }
      if is_plainly_seen(turned[player], pose, turned) is some(is_seen) {
        expect (team[other % 3] is not none) == is_seen
      }
    }
  }
}

test "both teams sense the table alike" (poses: [Pose; player_count], ball: Pose, shirt: Shirt) {
  turned = per_player(i => {
    pose = poses[(i + team_size) % player_count]
    Pose { x: -pose.x, y: -pose.y, heading: pose.heading +% 128, camera: pose.camera +% 128 }
  })

  expect sense(Side.home.player(shirt), posed(poses), ball.place(), silence, false)
    == sense(Side.away.player(shirt), posed(turned), ball.place().opposite(), silence, false)
}
