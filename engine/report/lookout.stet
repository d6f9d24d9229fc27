// Keeps track of what one player has seen and said.

import ../senses { Senses }
import ./counts { Counts }

pub data Lookout { frames_without_ball: Int = 0 }

// Takes in the player's next frame, and adds it to the player's counts.
pub fn Lookout.note(edit self, senses: Senses, said: u8?, edit counts: Counts) {
  if senses.ball is none {
    @frames_without_ball += 1
    counts.longest_without_ball = max(counts.longest_without_ball, @frames_without_ball)
  } else {
    @frames_without_ball = 0
    counts.saw_ball += 1
  }

  if senses.teammates.any(mate => mate is not none) { counts.saw_teammate += 1 }
  if said is not none { counts.said_byte += 1 }
}
