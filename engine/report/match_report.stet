// A match's report, for coaches. README.md says what its words mean.

import ../game { Match, Score, Team, standard_ticks }
import ../pitch { player_count, shirt_of, side_of }
import ./counts { Row }
import ./credit { Goal }
import ./flight { Kick, blank_kick }
import ./printing { table_of }
import ./reporter { Reporter, kicks_in, totals_only_grow }

pub data MatchReport {
  score: Score,
  rows: List<Row>,    // These are indexed by `side.player(shirt)`.
  kicks: List<Kick>,  // These are by tick, and then by player.
  goals: List<Goal>,
}

MatchReport is Shown {
  fn text(self) -> Text { table_of(@rows) }
}

// Plays the whole of the match that `Match.new` would start, and reports on it.
pub fn MatchReport.play(
  home: Team,
  away: Team,
  seed: Int = 0,
  ticks: Size = standard_ticks,
) -> MatchReport {
  claim result.score == Match.new(home, away, seed, ticks).after(ticks).frame.score

  start = Reporter.new(Match.new(home, away, seed, ticks))

  // Nothing may be allocated during play. So the match is played once to find out how long the
  // lists are, and again to fill them in.
  end = start.finished()
  var kicks = List.filled(kicks_in(end.counts), blank_kick)
  score = end.game.frame.score
  var goals = List.filled(score.home + score.away, Goal { tick: 0, player: 0, is_own_goal: false })
  fill_in(start, edit kicks, edit goals)
  kicks.sort_by(kick => (kick.tick, kick.player))

  rows = List.filled_by(player_count, player => Row {
    team: if side_of(player) == :home { home.name } else { away.name },
    shirt: shirt_of(player),
    counts: end.counts[player],
  })

  MatchReport { score, rows, kicks, goals }
}

// Plays a match, and stores each goal, and each kick as soon as its outcome is known.
fn fill_in(start: Reporter, edit kicks: [Kick], edit goals: [Goal]) {
  spec end = start.after(start.game.ticks)
  proved require start.game.frame.tick == 0, kicks_in(start.counts) == 0
  proved require kicks.size == kicks_in(end.counts)
  proved require goals.size == end.game.frame.score.home + end.game.frame.score.away
  claim never allocates
  claim never frees

  var reporter = copy start, listed = 0
  for tick in 0..start.game.ticks {
    invariant reporter == start.after(tick) and reporter.game == start.game.after(tick)
    invariant listed == kicks_in(reporter.counts)

    score = copy reporter.game.frame.score
    news = reporter.step()
    prove reporter == start.after(tick + 1)
    proof totals_only_grow(start, tick + 1, start.game.ticks)
    if news.goal is some(goal) { goals[score.home + score.away] = goal }

    settled = news.kicks.list()
    kicks[listed..listed + settled.size].copy_from(settled)
    listed += settled.size
  }
}
