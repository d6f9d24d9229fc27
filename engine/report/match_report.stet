// A match's report, for coaches. REPORTS.md says what its words mean.

import ../game { Match, standard_ticks }
import ../lineup { Team }
import ../pitch { Player, Side, player_count, shirt_of, side_of }
import ../table { Score }
import ./counts { Counts, Row }
import ./credit { Goal }
import ./flight { Firing, Kick, blank_kick, times_listed }
import ./printing { table_of }
import ./reporter { Reporter, final_counts, kicks_in, totals_only_grow }

pub data MatchReport {
  score: Score,
  rows: List<Row>,    // These are indexed by `side.player(shirt)`.
  kicks: List<Kick>,  // These are by tick, and then by player.
  goals: List<Goal>,
}

MatchReport is Shown {
  fn text(self) -> Text { table_of(@rows) }
}

// Plays the whole of the match that `Match.new` would start, and reports on it.
pub fn MatchReport.play(
  home: Team,
  away: Team,
  seed: Int = 0,
  ticks: Size = standard_ticks,
) -> MatchReport {
  spec game = Match.new(home, away, seed, ticks)
  claim result.score == game.after(ticks).frame.score and result.rows.size == player_count
  claim every p: Player {
    result.rows[p].counts == final_counts(home, away, seed, ticks)[p]
  }

  claim are_the_goals(result.goals, game, ticks)
  claim every p: Player { result.rows[p].counts.adds_goals(Counts {}, p, result.goals) }
  claim are_the_kicks(result.kicks, game)
  claim every p: Player { result.rows[p].counts.adds_kicks(Counts {}, p, result.kicks) }

  start = Reporter.new(Match.new(home, away, seed, ticks))

  // Nothing may be allocated during play. So the match is played once to find out how long the
  // lists are, and again to fill them in.
  end = start.finished()
  var kicks = List.filled(kicks_in(end.counts), blank_kick)
  score = end.game.frame.score
  var goals = List.filled(score.home + score.away, Goal { tick: 0, player: 0, is_own_goal: false })
  fill_in(start, edit kicks, edit goals)
  kicks.sort_by(kick => (kick.tick, kick.player))

  rows = List.filled_by(player_count, player => Row {
    team: if side_of(player) == :home { home.name } else { away.name },
    shirt: shirt_of(player),
    counts: end.counts[player],
  })

  MatchReport { score, rows, kicks, goals }
}

// Says that each firing of a kicker is listed once, and that nothing else is. Just those that were
// out of reach are listed as missed.
spec fn are_the_kicks(kicks: [Kick], game: Match) -> Bool {
  every firing: Firing {
    times_listed(firing, kicks) == Int(has_fired(firing, game, game.ticks))
  }
}

spec fn has_fired(firing: Firing, game: Match, ticks: Int) -> Bool {
  0 < firing.tick <= ticks
    and firing.is_between(game.after(firing.tick - 1).frame, game.after(firing.tick).frame)
}

// Says that each goal in a match's first ticks is listed once, for the team that got it, and that
// nothing else is.
spec fn are_the_goals(goals: [Goal], game: Match, ticks: Int) -> Bool {
  goals.count(goal => goal.side() == :home) == game.after(ticks).frame.score.home
    and goals.count(goal => goal.side() == :away) == game.after(ticks).frame.score.away
    and every tick: Int, side: Side {
      goals.count(goal => goal.tick == tick and goal.side() == side)
        == Int(0 < tick <= ticks and game.after(tick).frame.ruling == :goal(side))
    }
}

// Plays a match, and stores each goal, and each kick as soon as its outcome is known.
fn fill_in(start: Reporter, edit kicks: [Kick], edit goals: [Goal]) {
  spec end = start.after(start.game.ticks)
  proved require start.game.frame.tick == 0, kicks_in(start.counts) == 0
  proved require every firing: Firing { start.times_pending(firing) == 0 }
  proved require kicks.size == kicks_in(end.counts)
  proved require goals.size == end.game.frame.score.home + end.game.frame.score.away
  claim never allocates
  claim never frees
  claim are_the_goals(goals, start.game, start.game.ticks)
  claim every p: Player { end.counts[p].adds_goals(start.counts[p], p, goals) }
  claim are_the_kicks(kicks, start.game)
  claim every p: Player { end.counts[p].adds_kicks(start.counts[p], p, kicks) }

  var reporter = copy start, listed = 0, scored = 0
  for tick in 0..start.game.ticks {
    invariant reporter == start.after(tick) and reporter.game == start.game.after(tick)
    invariant listed == kicks_in(reporter.counts)
    invariant scored == reporter.game.frame.score.home + reporter.game.frame.score.away
    invariant scored <= goals.size and are_the_goals(goals[..scored], start.game, tick)
    invariant every p: Player {
      reporter.counts[p].adds_goals(start.counts[p], p, goals[..scored])
    }

    invariant listed <= kicks.size and every firing: Firing {
      times_listed(firing, kicks[..listed]) + reporter.times_pending(firing)
        == Int(has_fired(firing, start.game, tick))
    }

    invariant every p: Player {
      reporter.counts[p].adds_kicks(start.counts[p], p, kicks[..listed])
    }

    spec earlier_goals = goals[..scored]
    spec earlier_kicks = kicks[..listed]
    news = reporter.step()
    prove reporter == start.after(tick + 1)
    proof totals_only_grow(start, tick + 1, start.game.ticks)
    if news.goal is some(goal) {
      goals[scored] = goal
      scored += 1
    }

    prove goals[..scored] == earlier_goals + news.goals()

    settled = news.kicks.list()
    kicks[listed..listed + settled.size].copy_from(settled)
    listed += settled.size
    prove kicks[..listed] == earlier_kicks + settled
  }
}
