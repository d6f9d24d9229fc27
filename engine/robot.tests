import ./helpers { place, robot_at }

test "a robot takes four ticks to reach full speed" {
  var robot = robot_at(0, 0), speeds = List<Int>()
  for _ in 0..5 {
    robot.drive(Orders { drive: 100 })
    speeds.push(robot.speed)
  }

  expect speeds == [96, 192, 288, 384, 384]
  expect robot.at == Vector { x: speeds.sum() }
}

test "the body and the camera turn separately, each at its own rate" {
  var robot = robot_at(0, 0)
  robot.drive(Orders { turn: 100, look: -100 })
  expect robot.heading == 12 and robot.camera == 232

  robot.drive(Orders { turn: -5, look: -30 })
  expect robot.heading == 7 and robot.camera == 238
}

test "the rim stops a robot, even in front of a goal" {
  var robot = robot_at(100, 0)
  for _ in 0..20 { robot.drive(Orders { drive: 100 }) }
  expect robot.at == place(109, 0) and robot.is_bumping
}

test "the kicker reaches only a ball that's just in front" {
  robot = robot_at(0, 0)
  expect robot.can_reach(place(11, 0)) and robot.can_reach(place(8, -7))
  expect not robot.can_reach(each(place(12, 0), place(7, 8), place(0, 9), place(-9, 0)))
}

test "a kick goes straight ahead, and a miss uses up the charge too" {
  var robot = robot_at(0, 0, heading: 64)
  robot.work_kicker(true)
  expect robot.impulse(Orders { kick: 50 }, place(3, 9)) == place(0, 6)
  expect robot.impulse(Orders { kick: 50 }, place(0, 30)) == Vector {}

  robot.work_kicker(true)
  expect robot.impulse(Orders { kick: 50 }, place(3, 9)) == Vector {}
}

test "a player who kicks all the time fires once in 30 ticks" {
  var robot = robot_at(0, 0), fired = List<Int>()
  for tick in 0..100 {
    robot.work_kicker(true)
    if robot.has_kicked { fired.push(tick) }
  }

  expect fired == [0, 30, 60, 90]
}

fn spread_out() -> Robots { per_player(i => robot_at(-100 + 30 * i, 60)) }

test "two robots that meet head on stop each other" {
  var robots = spread_out()
  robots[0] = robot_at(-20, 0)
  robots[5] = robot_at(20, 0, heading: 128)
  for _ in 0..30 {
    starts = per_player(player => robots[player].at)
    for player in [0, 5] { robots[player].drive(Orders { drive: 100 }) }
    shove(edit robots, starts)
  }

  expect robots[0].at == robots[5].at.opposite() and robots[0].at.x / cm == -7
  expect robots.map(robot => robot.is_bumping) == [true, false, false, false, false, true]
}

// Drives every robot at one place, and returns the closest that any two of them come.
fn closest_in_rush(target: Vector) -> Int {
  var robots = spread_out(), closest = 100 * cm
  for _ in 0..80 {
    starts = per_player(player => robots[player].at)
    for edit robot in robots {
      turn = swing(robot.heading, target.minus(robot.at).angle())
      robot.drive(Orders { drive: 100, turn })
    }

    shove(edit robots, starts)
    for a in 0..player_count {
      for b in 0..a {
        closest = min(closest, robots[a].at.minus(robots[b].at).length())
      }
    }
  }

  closest
}

test "robots that all rush at one place never ride over each other" (goal: Vector) {
  expect closest_in_rush(Vector { x: goal.x / 2, y: goal.y / 2 }) >= 12 * cm
}

test "six robots can't crush each other into a corner" {
  expect closest_in_rush(Vector { x: -14977, y: 8818 }) >= 12 * cm
}
