// The numbers that a report gives for each player.

import ../pitch { Shirt }

pub data Counts {
  // These are numbers of frames, and leave out a match's last.
  saw_ball: Int = 0,
  saw_teammate: Int = 0,
  said_byte: Int = 0,
  longest_without_ball: Int = 0,  // The longest run in which it didn't see the ball.

  // Its kicks, by outcome.
  missed: Int = 0,
  scored: Int = 0,
  lost: Int = 0,
  passed: Int = 0,
  kept: Int = 0,

  seen_passes: Int = 0,
  called_passes: Int = 0,
  received_passes: Int = 0,

  goals: Int = 0,
  own_goals: Int = 0,
}

pub fn Counts.kicks(self) -> Int { @missed + @scored + @lost + @passed + @kept }

// Adds another match. A run doesn't go on from one match into the next.
internal fn Counts.add(edit self, other: Counts) {
  self = Counts {
    saw_ball: total(@saw_ball, other.saw_ball),
    saw_teammate: total(@saw_teammate, other.saw_teammate),
    said_byte: total(@said_byte, other.said_byte),
    longest_without_ball: max(@longest_without_ball, other.longest_without_ball),
    missed: total(@missed, other.missed),
    scored: total(@scored, other.scored),
    lost: total(@lost, other.lost),
    passed: total(@passed, other.passed),
    kept: total(@kept, other.kept),
    seen_passes: total(@seen_passes, other.seen_passes),
    called_passes: total(@called_passes, other.called_passes),
    received_passes: total(@received_passes, other.received_passes),
    goals: total(@goals, other.goals),
    own_goals: total(@own_goals, other.own_goals),
  }
}

fn total(a: Int, b: Int) -> Int {
  a.checked_add(b) else panic("no season is played for 2^63 ticks")
}

pub data Row { team: Text, shirt: Shirt, counts: Counts }
