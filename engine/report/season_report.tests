import /demo/teams as samples

import ../helpers { chaser, chasers, chatty_chaser, scores_of, statues, team_of, with_substitute }
import ../tournament { Tournament }
import ./flight { Kick }
import ./helpers as report_helpers { columns_of, numbers }

test "the sample teams' season has a row for each shirt" {
  rows = Tournament.play(samples.all(), seed: 1).season_report().rows
  expect rows.map(row => "{row.team} {row.shirt}")
    == samples.all().flat_map(team => [1, 2, 3].map(shirt => "{team.name} {shirt}"))

  expect numbers(rows[0]) == "9923, 4430, 0, 341; 0, 3, 47, 9, 28; 1, 0, 5; 4, 1"
  expect numbers(rows[6]) == "9926, 8937, 0, 217; 0, 3, 7, 10, 0; 10, 0, 0; 4, 0"
  expect numbers(rows[10]) == "11687, 7226, 11687, 366; 0, 10, 93, 15, 6; 5, 13, 14; 11, 0"
}

test "a league of one team has three rows of zeros, and a league of none has no rows" {
  expect Tournament.play([team_of(chatty_chaser, "Alone")]).season_report().rows
    == [1, 2, 3].map(shirt => Row { team: "Alone", shirt, counts: Counts {} })
  expect Tournament.play([]).season_report().rows.is_empty()
}

test "a shirt has one row, which covers both of its players, in a match and in a season" {
  league = Tournament.play([chasers(), with_substitute(statues(), shirt: 2, chaser)], seed: 7)
  expect scores_of(league) == ["9-5", "5-13"]

  report = league.report(league.fixtures[0])
  expect report.kicks.first_where(kick => kick.player >= 3)
    == Kick { tick: 1871, player: 4, outcome: :lost }
  expect report.rows.size == 6
  expect numbers(report.rows[4]) == "1139, 284, 0, 232; 0, 1, 10, 1, 1; 1, 0, 0; 1, 0"

  season = league.season_report()
  expect season.rows.size == 6
  expect numbers(season.rows[4]) == "2489, 512, 0, 233; 0, 2, 25, 3, 3; 2, 0, 0; 2, 2"
}

// Five teams are enough for the vector code. They all have the same name.
test "a season is the total of its matches" {
  teams = List.filled_by(5, i => {
    team_of(
      "{chatty_chaser}\ndrive = min(drive, {100 - 9 * i})\nif x < 30 goto near\nkick = 70\nnear:"
    )
  })

  league = Tournament.play(teams, seed: 3, ticks: 500)
  var played = List.filled(15, List<List<Int>>())
  for fixture in league.fixtures {
    for player, row in league.report(fixture).rows {
      team = if player < 3 { fixture.home } else { fixture.away }
      played[3 * team + row.shirt - 1].push(columns_of(row))
    }
  }

  season = league.season_report().rows.map(row => columns_of(row))
  expect season == played.map(matches => List.filled_by(14, column => {
    values = matches.map(row => row[column])
    if column == 3 { values.max() else 0 } else { values.sum() }
  }))

  for column in 0..14 { expect season.any(row => row[column] > 0) }
}
