// A match's report, for coaches. README.md says what its words mean.

import ../game { Match, Score, Team, standard_ticks }
import ../pitch { player_count, shirt_of, side_of }
import ./counts { Row }
import ./flight { Kick }
import ./reporter { Reporter }

pub data MatchReport {
  score: Score,
  rows: List<Row>,    // These are indexed by `side.player(shirt)`.
  kicks: List<Kick>,  // These are by tick, and then by player.
}

// Plays the whole of the match that `Match.new` would start, and reports on it.
pub fn MatchReport.play(
  home: Team,
  away: Team,
  seed: Int = 0,
  ticks: Size = standard_ticks,
) -> MatchReport {
  start = Reporter.new(Match.new(home, away, seed, ticks))

  // Nothing may be allocated during play. So the match is played once to find out how long the
  // lists are, and again to fill them in.
  end = start.finished()
  kick_count = end.counts.sum(counts => counts.kicks())
  var kicks = List.filled(kick_count, Kick { tick: 0, player: 0, outcome: :missed })
  fill_in(start, edit kicks)
  kicks.sort_by(kick => (kick.tick, kick.player))

  rows = List.filled_by(player_count, player => Row {
    team: if side_of(player) == :home { home.name } else { away.name },
    shirt: shirt_of(player),
    counts: end.counts[player],
  })

  MatchReport { score: end.game.frame.score, rows, kicks }
}

// Plays a match, and stores each kick as soon as its outcome is known.
fn fill_in(start: Reporter, edit kicks: [Kick]) {
  var reporter = copy start, listed = 0
  while not reporter.game.is_over() {
    decreases reporter.game.ticks - reporter.game.frame.tick

    news = reporter.step()
    for settled in news.kicks {
      kick = settled else continue
      kicks[listed] = kick
      listed += 1
    }
  }
}
