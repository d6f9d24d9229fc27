// A season's report, which adds up the rows of a tournament's matches.

import ../fixture { Fixture }
import ../lineup { Team }
import ../pitch { Shirt, Side, player_count, team_size }
import ./counts { Counts, Row, totals_go_on }
import ./printing { table_of }
import ./reporter { AllCounts, Reporter, final_counts }

pub data SeasonReport { rows: List<Row> }  // These are by team, and then by shirt.

SeasonReport is Shown {
  fn text(self) -> Text { table_of(@rows) }
}

type TeamCounts = [Counts; team_size]

// Plays every fixture again, on all cores. It keeps no frames, kicks or goals, so a longer match
// needs no more memory.
pub fn report_on_season(teams: [Team], fixtures: [Fixture], ticks: Size) -> SeasonReport {
  proved require are_between(fixtures, teams.size)
  claim result.adds_up(teams, fixtures, ticks)

  var matches = List.filled(fixtures.size, [Counts {}; player_count])
  matches.parallel_each((i, edit counts) => { counts = counts_in(fixtures[i], teams, ticks) })

  totals = totals_of(teams.size, fixtures, matches)
  rows = List.filled_by(teams.size * team_size, i => Row {
    team: teams[i / team_size].name,
    shirt: i % team_size + 1,
    counts: totals[i / team_size][i % team_size],
  })

  SeasonReport { rows }
}

fn counts_in(fixture: Fixture, teams: [Team], ticks: Size) -> AllCounts {
  proved require fixture.home < teams.size, fixture.away < teams.size
  claim never allocates
  claim never frees
  claim result == counts_for(fixture, teams, ticks)

  end = Reporter.new(fixture.start(teams, ticks)).finished()
  fixture.confirm(end.game.frame.score)
  end.counts
}

fn totals_of(team_count: Size, fixtures: [Fixture], matches: [AllCounts]) -> List<TeamCounts> {
  proved require are_between(fixtures, team_count), matches.size == fixtures.size
  claim result.size == team_count and are_totals(result, fixtures, matches, fixtures.size)

  var totals = List.filled(team_count, [Counts {}; team_size])
  for i, fixture in fixtures {
    invariant are_totals(totals, fixtures, matches, i)

    spec before = totals
    add_team(edit totals[fixture.home], matches[i], :home)
    add_team(edit totals[fixture.away], matches[i], :away)
    prove every team in 0..team_count {
      every shirt: Shirt {
        totals[team][shirt - 1].is_total_of(played_by(team, shirt, fixtures, matches, i + 1))
      }
    } by {
      spec earlier = played_by(team, shirt, fixtures, matches, i)
      spec side = if team == fixture.home { Side.home } else { Side.away }
      if team == fixture.home or team == fixture.away {
        totals_go_on(
          earlier,
          before[team][shirt - 1],
          matches[i][side.player(shirt)],
          totals[team][shirt - 1],
        )
      }
    }
  }

  totals
}

fn add_team(edit totals: TeamCounts, counts: AllCounts, side: Side) {
  claim every shirt: Shirt {
    totals[shirt - 1].is_total_of([(old totals)[shirt - 1], counts[side.player(shirt)]])
  }

  for i in 0..team_size { totals[i].add(counts[side.player(i + 1)]) }
}

// Says that there's a row for each player, which is the total of its rows in its team's matches.
pub spec fn SeasonReport.adds_up(self, teams: [Team], fixtures: [Fixture], ticks: Size) -> Bool {
  matches = fixtures.map(fixture => counts_for(fixture, teams, ticks))
  @rows.size == teams.size * team_size and every team in 0..teams.size {
    every shirt: Shirt {
      row = @rows[team * team_size + shirt - 1]
      row.team == teams[team].name
        and row.shirt == shirt
        and row.counts.is_total_of(played_by(team, shirt, fixtures, matches, fixtures.size))
    }
  }
}

spec fn are_between(fixtures: [Fixture], team_count: Int) -> Bool {
  every f in fixtures {
    f.home < team_count and f.away < team_count and f.home != f.away
  }
}

spec fn counts_for(fixture: Fixture, teams: [Team], ticks: Size) -> AllCounts {
  if fixture.home >= teams.size or fixture.away >= teams.size { return [Counts {}; player_count] }

  final_counts(teams[fixture.home], teams[fixture.away], fixture.seed, ticks)
}

spec fn are_totals(
  totals: [TeamCounts],
  fixtures: [Fixture],
  matches: [AllCounts],
  done: Int,
) -> Bool {
  every team in 0..totals.size {
    every shirt: Shirt {
      totals[team][shirt - 1].is_total_of(played_by(team, shirt, fixtures, matches, done))
    }
  }
}

// Returns a player's counts in each match that it played, out of the first `done`.
spec fn played_by(
  team: Int,
  shirt: Shirt,
  fixtures: [Fixture],
  matches: [AllCounts],
  done: Int,
) -> [Counts] {
  if done <= 0 or done > min(fixtures.size, matches.size) { return [] }

  earlier = played_by(team, shirt, fixtures, matches, done - 1)
  (fixture, counts) = (fixtures[done - 1], matches[done - 1])
  if fixture.home == team { return earlier + [counts[Side.home.player(shirt)]] }
  if fixture.away == team { return earlier + [counts[Side.away.player(shirt)]] }
  earlier
}
