// Times a season's report for a whole association, and checks it against the standings.
//
//     stet build bench/season.stet -o tmp/season && tmp/season [TEAMS [TICKS [TEAMS_WITH_SUBSTITUTES]]]

import soccer { Tournament, team_size }

import ./entries

fn main() {
  numbers = Env.args().filter_map(arg => arg.to_int())
  teams = entries.teams(numbers.get(0) else 64, with_substitutes: numbers.get(2) else 0)
  league = Tournament.play(teams, seed: 1, ticks: numbers.get(1) else soccer.standard_ticks)

  start = Clock.monotonic()
  rows = league.season_report().rows
  Log.line("the report on {league.fixtures.size} matches took {Clock.monotonic() - start}")

  standings = league.standings()
  for standing in standings {
    own = rows[standing.team * team_size..][..team_size].map(row => row.counts)
    check(own.sum(c => c.passed) == own.sum(c => c.received_passes), "each pass is received")
    check(own.all(c => c.scored <= c.goals), "a kick that scores is its player's goal")
    check(own.sum(c => c.goals) <= standing.goals_for, "a player's goals are its team's")
    check(own.sum(c => c.own_goals) <= standing.goals_against, "own goals are let in")
  }

  credited = rows.sum(row => row.counts.goals + row.counts.own_goals)
  check(credited == standings.sum(row => row.goals_for), "each goal is credited once")
}

fn check(holds: Bool, rule: Str) {
  if not holds { panic("this should hold, and doesn't: {rule}") }
}
