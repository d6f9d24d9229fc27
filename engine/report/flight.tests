import ./helpers { only }

// Some ticks in a row, each with the players who kicked, those who touched, and the ball's x.
data Tick { kicks: List<Int> = [], bodies: List<Int> = [], x: Int = 0, ruling: Ruling = :play_on }

// Player 1 hits the ball on the center spot in the first tick. Returns none if it's still followed.
fn outcome_of(ticks: [Tick]) -> Outcome? {
  var flight = Flight.new(0, 1, Vector {}, Lookout {})
  for i, tick in ticks {
    kickers = if i == 0 { tick.kicks + [1] } else { tick.kicks }
    touches = Touches { kicks: only(kickers), bodies: only(tick.bodies) }
    flight.follow(i, Vector { x: tick.x }, touches, tick.ruling)
    if flight.is_over { return flight.kick.outcome }
  }

  none
}

fn pass_to(receiver: Player) -> Outcome {
  :passed(Pass { receiver, was_seen: false, was_called: false })
}

const far = 50 * cm

test "a pass goes at least 20 cm" {
  expect outcome_of([Tick {}, Tick { bodies: [2], x: 20 * cm }]) == pass_to(2)
  expect outcome_of([Tick {}, Tick { bodies: [2], x: 20 * cm - 1 }]) == :kept
}

test "a teammate's kick takes a pass ahead of any body, even beside the passer's second kick" {
  expect outcome_of([Tick {}, Tick { kicks: [1, 2], bodies: [0, 3], x: far }]) == pass_to(2)
}

test "the ball is followed off the kicker's own body, and off a rival's" {
  expect outcome_of([Tick { bodies: [1] }, Tick { bodies: [1, 4], x: far }]) is none
  expect outcome_of([Tick { bodies: [1] }, Tick { bodies: [0, 1], x: far }]) == pass_to(0)
}

test "a rival's touch loses a pass, even in the final moment" {
  expect outcome_of([Tick { bodies: [4] }, Tick { bodies: [2], x: far }]) == :lost
  expect outcome_of([Tick {}, Tick { bodies: [2, 4], x: far }]) == :lost
  expect outcome_of([Tick {}, Tick { kicks: [2, 4], x: far }]) == :lost
}

test "another kick in the same moment ends a kick at once" {
  expect outcome_of([Tick { kicks: [0], bodies: [4], ruling: :goal(:home) }]) == :kept
  expect outcome_of([Tick { kicks: [5], ruling: :goal(:home) }]) == :lost
}

test "a goal is scored off a rival, but not off a teammate" {
  expect outcome_of([Tick {}, Tick { bodies: [3], x: far, ruling: :goal(:home) }]) == :scored
  expect outcome_of([Tick {}, Tick { bodies: [0], x: far, ruling: :goal(:home) }]) == pass_to(0)
  expect outcome_of([Tick {}, Tick { ruling: :goal(:away) }]) == :lost
}

test "a stuck ball ends a kick" {
  expect outcome_of([Tick {}, Tick { ruling: :stuck }]) == :kept
  expect outcome_of([Tick { bodies: [5] }, Tick { ruling: :stuck }]) == :lost
}
