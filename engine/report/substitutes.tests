// The cases from the ticket for substitutes, which cover friendlies, leagues, replays and reports.

import ../assembler { assemble }
import ../game { Match, Score, Team }
import ../helpers { chasers, chaser, statues, with_substitute }
import ../tournament { Tournament }
import ./flight { Kick }
import ./helpers as report_helpers { numbers }
import ./match_report { MatchReport }

fn expect_misses(home: Team, ticks: Size, at: [Size]) {
  expect MatchReport.play(home, statues(), seed: 7, ticks: ticks).kicks
    == at.map(tick => Kick { tick, player: 0, outcome: :missed })
}

test "a substitute first kicks in the first tick of the second half" {
  home = with_substitute(statues(), shirt: 1, "kick = 100")
  expect_misses(home, ticks: 100, at: [51, 81])
  expect_misses(home, ticks: 101, at: [51, 81])
  expect_misses(home, ticks: 102, at: [52, 82])
  expect_misses(home, ticks: 1, at: [1])
}

test "a starter kicks up to the last tick of the first half, if an empty program follows it" {
  var home = statues()
  home.programs[0] = assemble("kick = 100")
  expect_misses(with_substitute(home, shirt: 1, ""), ticks: 62, at: [1, 31])
  expect_misses(with_substitute(home, shirt: 1, ""), ticks: 61, at: [1])
  expect_misses(home, ticks: each(61, 62), at: [1, 31, 61])
}

fn with_three_chasers(team: Team) -> Team { Team { ..team, substitutes: [assemble(chaser); 3] } }

fn scores_of(league: Tournament) -> List<Text> {
  league.fixtures.map(fixture => "{fixture.score.home}-{fixture.score.away}")
}

test "chasers who are replaced by chasers play just the same matches" {
  plain = Tournament.play([chasers(), statues()], seed: 7)
  league = Tournament.play([with_three_chasers(chasers()), statues()], seed: 7)
  expect scores_of(plain) == ["12-7", "3-12"]
  for i in 0..2 {
    expect league.replay(league.fixtures[i]) == plain.replay(plain.fixtures[i])
  }
}

test "statues who are replaced by chasers play a different second half" {
  teams = [chasers(), with_three_chasers(statues())]
  league = Tournament.play(teams, seed: 7)
  expect scores_of(league) == ["10-6", "5-13"]
  expect league.fixtures.map(fixture => league.replay(fixture)[1800].score)
    == [Score { home: 7, away: 2 }, Score { home: 2, away: 5 }]

  var friendly = Match.new(teams[0], teams[1], league.fixtures[0].seed)
  expect friendly.finish() == Score { home: 10, away: 6 }
}

test "a shirt has one row, which covers both of its players" {
  league = Tournament.play([chasers(), with_substitute(statues(), shirt: 2, chaser)], seed: 7)
  expect scores_of(league) == ["9-5", "5-13"]

  report = league.report(league.fixtures[0])
  expect report.kicks.first_where(kick => kick.player >= 3)
    == Kick { tick: 1871, player: 4, outcome: :lost }
  expect report.rows.size == 6
  expect numbers(report.rows[4]) == "1139, 284, 0, 232; 0, 1, 10, 1, 1; 1, 0, 0; 1, 0"

  season = league.season_report()
  expect season.rows.size == 6
  expect numbers(season.rows[4]) == "2489, 512, 0, 233; 0, 2, 25, 3, 3; 2, 0, 0; 2, 2"
}
