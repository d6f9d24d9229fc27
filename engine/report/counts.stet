// The numbers that a report gives for each player.

import ../pitch { Shirt }

pub data Counts {
  // These are numbers of frames, and leave out a match's last.
  saw_ball: Int = 0,
  saw_teammate: Int = 0,
  said_byte: Int = 0,
  longest_without_ball: Int = 0,  // The longest run in which it didn't see the ball.
}

pub data Row { team: Text, shirt: Shirt, counts: Counts }
