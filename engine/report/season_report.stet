// A season's report, which adds up the rows of a tournament's matches.

import parallel

import ../game { Match, Team }
import ../pitch { Side, player_count, team_size }
import ../tournament { Fixture }
import ./counts { Counts, Row }
import ./printing { table_of }
import ./reporter { Reporter }

pub data SeasonReport { rows: List<Row> }  // These are by team, and then by shirt.

SeasonReport is Shown {
  fn text(self) -> Text { table_of(@rows) }
}

// Plays every fixture again, on all cores. It keeps no frames, kicks or goals, so a longer match
// needs no more memory.
pub fn report_on_season(teams: [Team], fixtures: [Fixture], ticks: Size) -> SeasonReport {
  proved require every fixture in fixtures {
    fixture.home < teams.size and fixture.away < teams.size
  }

  matches = parallel.map(fixtures, fixture => counts_in(fixture, teams, ticks))
  var totals = List.filled(teams.size, [Counts {}; team_size])
  for i, fixture in fixtures {
    for shirt in 1..=team_size {
      totals[fixture.home][shirt - 1].add(matches[i][Side.home.player(shirt)])
      totals[fixture.away][shirt - 1].add(matches[i][Side.away.player(shirt)])
    }
  }

  rows = List.filled_by(teams.size * team_size, i => Row {
    team: teams[i / team_size].name,
    shirt: i % team_size + 1,
    counts: totals[i / team_size][i % team_size],
  })

  SeasonReport { rows }
}

fn counts_in(fixture: Fixture, teams: [Team], ticks: Size) -> [Counts; player_count] {
  proved require fixture.home < teams.size, fixture.away < teams.size
  claim never allocates
  claim never frees

  game = Match.new(teams[fixture.home], teams[fixture.away], fixture.seed, ticks)
  end = Reporter.new(game).finished()
  fixture.confirm(end.game.frame.score)
  end.counts
}
