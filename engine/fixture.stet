// One of a tournament's matches, which can be played again from its teams and its seed.

import ./game { Match }
import ./lineup { Team }
import ./table { Score }

// A team is given by its position in the tournament's list.
pub data Fixture { home: Size, away: Size, seed: Int, score: Score }

// Returns the match at its first kickoff.
internal inline fn Fixture.start(self, teams: [Team], ticks: Size) -> Match {
  proved require @home < teams.size, @away < teams.size

  Match.new(teams[@home], teams[@away], @seed, ticks)
}

// Panics unless a match that was played again has the score that was recorded.
internal fn Fixture.confirm(self, replayed: Score) {
  if replayed != @score { engines_disagree() }
}

pub fn engines_disagree() -> never { panic("a league plays the same matches as the plain code") }
