// The numbers that a report gives for each player.

import ../pitch { Shirt }

pub data Counts {
  // These are numbers of frames, and leave out a match's last.
  saw_ball: Int = 0,
  saw_teammate: Int = 0,
  said_byte: Int = 0,
  longest_without_ball: Int = 0,  // The longest run in which it didn't see the ball.

  // Its kicks, by outcome.
  missed: Int = 0,
  scored: Int = 0,
  lost: Int = 0,
  passed: Int = 0,
  kept: Int = 0,

  seen_passes: Int = 0,
  called_passes: Int = 0,
  received_passes: Int = 0,

  goals: Int = 0,
  own_goals: Int = 0,
}

pub fn Counts.kicks(self) -> Int { @missed + @scored + @lost + @passed + @kept }

pub data Row { team: Text, shirt: Shirt, counts: Counts }
