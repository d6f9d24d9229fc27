// A team: who plays in each shirt, and the change of players at half time.

import ./machine { Memory, Thought, Usage, think, think_and_note }
import ./pitch { Shirt, player_count, team_size }
import ./program { Program }
import ./senses { Senses }

// The programs that start, and any substitutes that take over from them at half time, are by shirt.
pub data Team {
  name: Text,
  programs: [Program; team_size],
  substitutes: [Program?; team_size] = [none; team_size],
}

internal fn Team.has_substitutes(self) -> Bool {
  claim result == (@substitutes != [none; team_size])

  @substitutes.any(program => program is not none)
}

internal fn Team.wearers(self, shirt: Shirt) -> Wearers {
  Wearers { starter: @programs[shirt - 1], substitute: @substitutes[shirt - 1] }
}

// Half time is the frame between the halves. It shows the first orders for the second half.
pub type Period = first_half | half_time | second_half

// Returns the period of a frame, in a match of this many ticks.
pub fn period_of(tick: Size, ticks: Size) -> Period {
  half = ticks / 2
  if tick < half { :first_half } else if tick == half { :half_time } else { :second_half }
}

// The players who share one shirt.
pub data Wearers { starter: Program, substitute: Program? }

pub type Lineup = [Wearers; player_count]  // This is indexed by `side.player(shirt)`.

// Runs whichever of them is on, and returns how the shirt's variables were used.
pub fn Wearers.think(self, period: Period, memory: Memory, senses: Senses) -> (Thought, Usage) {
  if period != :first_half and @substitute is some(substitute) {
    if period == :second_half { return think_and_note(substitute, memory, senses) }

    // The starter's variables would tell a substitute things that it never sensed or heard. So
    // they're all set to 0, and none of them is read.
    return (think(substitute, Thought {}.memory, senses), Usage { were_set: u64.max_value() })
  }

  think_and_note(@starter, memory, senses)
}
