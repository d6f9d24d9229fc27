import ./helpers { only }

data Tick { kicks: List<Int> = [], bodies: List<Int> = [] }

// Returns who gets a goal for the home team after these ticks, and whether it's an own goal.
fn credited(ticks: [Tick]) -> (Int, Bool) {
  var credit = Credit {}
  for tick in ticks {
    credit.note(Touches { kicks: only(tick.kicks), bodies: only(tick.bodies) })
  }

  goal = credit.goal_for(:home, ticks.size)
  (goal.player, goal.is_own_goal)
}

test "a goal is the last attacker's, though it goes in off a defender" {
  expect credited([Tick { kicks: [0] }, Tick { bodies: [1, 2] }, Tick { bodies: [3] }])
    == (1, false)
}

test "it's an own goal if no attacker has touched the ball" {
  expect credited([Tick { bodies: [3] }, Tick { bodies: [4, 5] }]) == (4, true)
}

test "after a defender's kick, it's an own goal by the last defender to touch the ball" {
  expect credited([Tick { kicks: [0] }, Tick { kicks: [4] }]) == (4, true)
  expect credited([Tick { kicks: [0] }, Tick { kicks: [4], bodies: [5] }]) == (5, true)
}

test "an attacker who touches the ball with or after a defender's kick gets the goal" {
  expect credited([Tick { kicks: [2, 3] }]) == (2, false)
  expect credited([Tick { kicks: [3], bodies: [1] }]) == (1, false)
}
