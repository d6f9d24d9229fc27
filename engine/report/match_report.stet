// A match's report, for coaches. README.md says what its words mean.

import ../game { Match, Score, Team, standard_ticks }
import ../pitch { player_count, shirt_of, side_of }
import ./counts { Row }
import ./reporter { Reporter }

pub data MatchReport {
  score: Score,
  rows: List<Row>,  // These are indexed by `side.player(shirt)`.
}

// Plays the whole of the match that `Match.new` would start, and reports on it.
pub fn MatchReport.play(
  home: Team,
  away: Team,
  seed: Int = 0,
  ticks: Size = standard_ticks,
) -> MatchReport {
  end = Reporter.new(Match.new(home, away, seed, ticks)).finished()
  rows = List.filled_by(player_count, player => Row {
    team: if side_of(player) == :home { home.name } else { away.name },
    shirt: shirt_of(player),
    counts: end.counts[player],
  })

  MatchReport { score: end.game.frame.score, rows }
}
