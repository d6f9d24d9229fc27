// Keeps track of what one player has seen, heard and said.

import ../pitch { Shirt, team_size }
import ../senses { Senses }
import ./counts { Counts }

// A pass is seen or called by what happened in this many frames before the kick.
const recent_frames = 20

// The frames that have gone by since something last happened, counted until it's no longer recent.
type Age = Int where 0 <= it <= recent_frames

pub data Lookout {
  frames_without_ball: Size = 0,
  sightings: [Age; team_size] = [recent_frames; team_size],  // These two are by teammate's shirt.
  calls: [Age; team_size] = [recent_frames; team_size],
}

// Takes in the player's next frame, and adds it to the player's counts.
pub fn Lookout.note(edit self, senses: Senses, said: u8?, edit counts: Counts) {
  if senses.ball is none {
    @frames_without_ball += 1
    counts.longest_without_ball = max(counts.longest_without_ball, @frames_without_ball)
  } else {
    @frames_without_ball = 0
    counts.saw_ball += 1
  }

  if senses.teammates.any(mate => mate is not none) { counts.saw_teammate += 1 }
  if said is not none { counts.said_byte += 1 }

  for i in 0..team_size {
    @sightings[i] = if senses.teammates[i] is none { older(@sightings[i]) } else { 0 }
    @calls[i] = if senses.heard[i] is none { older(@calls[i]) } else { 0 }
  }
}

fn older(age: Age) -> Age { min(age + 1, recent_frames) }

pub fn Lookout.has_just_seen(self, shirt: Shirt) -> Bool { @sightings[shirt - 1] < recent_frames }

pub fn Lookout.has_just_heard(self, shirt: Shirt) -> Bool { @calls[shirt - 1] < recent_frames }
