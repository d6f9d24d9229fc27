// A match's report, for coaches. README.md says what its words mean.

import ../game { Match, Score, Team, standard_ticks }
import ../pitch { player_count, shirt_of, side_of }
import ./counts { Row }
import ./credit { Goal }
import ./flight { Kick }
import ./printing { table_of }
import ./reporter { Reporter }

pub data MatchReport {
  score: Score,
  rows: List<Row>,    // These are indexed by `side.player(shirt)`.
  kicks: List<Kick>,  // These are by tick, and then by player.
  goals: List<Goal>,
}

MatchReport is Shown {
  fn text(self) -> Text { table_of(@rows) }
}

// Plays the whole of the match that `Match.new` would start, and reports on it.
pub fn MatchReport.play(
  home: Team,
  away: Team,
  seed: Int = 0,
  ticks: Size = standard_ticks,
) -> MatchReport {
  start = Reporter.new(Match.new(home, away, seed, ticks))

  // Nothing may be allocated during play. So the match is played once to find out how long the
  // lists are, and again to fill them in.
  end = start.finished()
  kick_count = end.counts.sum(counts => counts.kicks())
  var kicks = List.filled(kick_count, Kick { tick: 0, player: 0, outcome: :missed })
  score = end.game.frame.score
  var goals = List.filled(score.home + score.away, Goal { tick: 0, player: 0, is_own_goal: false })
  fill_in(start, edit kicks, edit goals)
  kicks.sort_by(kick => (kick.tick, kick.player))

  rows = List.filled_by(player_count, player => Row {
    team: if side_of(player) == :home { home.name } else { away.name },
    shirt: shirt_of(player),
    counts: end.counts[player],
  })

  MatchReport { score, rows, kicks, goals }
}

// Plays a match, and stores each goal, and each kick as soon as its outcome is known.
fn fill_in(start: Reporter, edit kicks: [Kick], edit goals: [Goal]) {
  var reporter = copy start, listed = 0
  while not reporter.game.is_over() {
    decreases reporter.game.ticks - reporter.game.frame.tick

    score = copy reporter.game.frame.score
    news = reporter.step()
    if news.goal is some(goal) { goals[score.home + score.away] = goal }
    for settled in news.kicks {
      kick = settled else continue
      kicks[listed] = kick
      listed += 1
    }
  }
}
