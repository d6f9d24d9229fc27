import sim
import tasks

import ./assembler { assemble }
import ./helpers { chaser, chasers, chatty_chaser, scores_of, statues, team_of, with_substitute }
import ./lanes/helpers as lane_helpers { tangle }
import ./program { Program }

fn idle_teams(count: Size) -> List<Team> { List.filled(count, team_of("")) }

// Returns the table after some results, each given as two teams and their goals.
fn table_after(results: [(Size, Size, Size, Size)]) -> List<Standing> {
  fixtures = results.map(((home, away, home_goals, away_goals)) => {
    Fixture { home, away, seed: 0, score: Score { home: home_goals, away: away_goals } }
  })

  Tournament { teams: idle_teams(4), fixtures, ticks: 0, league: League.none_of(4) }.standings()
}

fn places_after(results: [(Size, Size, Size, Size)]) -> List<(Int, Int)> {
  table_after(results).map(row => (row.place, row.team))
}

test "every team plays every other once at each end" {
  fixtures = Tournament.play(idle_teams(3), ticks: 1).fixtures
  expect fixtures.map(f => (f.home, f.away)) == [(0, 1), (0, 2), (1, 0), (1, 2), (2, 0), (2, 1)]
  expect Set.of(fixtures.map(f => f.seed)).size == 6
}

test "a tournament with too few teams has no matches" {
  count = each(0, 1)
  tournament = Tournament.play(idle_teams(count))
  expect tournament.fixtures.is_empty() and tournament.standings().size == count
}

test "a win is worth three points and a draw one" {
  best = table_after([(2, 0, 3, 1), (1, 2, 2, 2), (3, 2, 0, 1), (2, 3, 0, 4)])[0]
  expect best.points() == 7
  expect best
    == Standing { team: 2, place: 1, won: 2, drawn: 1, lost: 1, goals_for: 6, goals_against: 7 }
}

test "goal difference breaks a tie, and then goals scored" {
  expect places_after([(0, 1, 5, 4), (2, 3, 2, 0)]) == [(1, 2), (2, 0), (3, 1), (4, 3)]
  expect places_after([(0, 1, 1, 0), (2, 3, 2, 1)]) == [(1, 2), (2, 0), (3, 3), (4, 1)]
}

test "teams that are level share a place" {
  expect places_after([(3, 1, 1, 0), (0, 2, 1, 0)]) == [(1, 0), (1, 3), (3, 1), (3, 2)]
}

test "teams that draw every match are all first, in the order that they were entered" {
  expect Tournament.play(List.filled(5, statues()), seed: 0)
      .standings()
      .map(row => (row, row.points()))
    == List.filled_by(5, team => (Standing { team, place: 1, drawn: 8 }, 8))
}

test "a replay shows the goals that were scored" {
  teams = [team_of(chatty_chaser), team_of(""), team_of(chatty_chaser + "\ndrive = drive / 2")]
  tournament = Tournament.play(copy teams[..], seed: each(1, 2), ticks: 600)
  for fixture in tournament.fixtures {
    frames = tournament.replay(fixture)
    expect frames.size == 601 and frames[600].score == fixture.score
    expect frames.count(frame => frame.ruling == :goal(:home)) == fixture.score.home
    expect frames.count(frame => frame.ruling == :goal(:away)) == fixture.score.away
  }

  expect tournament.standings().sum(row => row.goals_for) > 0
}

// Returns teams that all play differently. The last one's loops leave it to the plain code.
fn mixed_teams(count: Int) -> List<Team> {
  List.filled_by(count, i => {
    team_of(if i == count - 1 { tangle } else { "{chatty_chaser}\ndrive = min(drive, {100 - i})" })
  })
}

test "a league's scores and replays are those of its matches, played one by one" {
  tournament = Tournament.play(mixed_teams(6), seed: 5, ticks: 250)
  for fixture in tournament.fixtures {
    var game = tournament.rewind(fixture)
    expect game.record() == tournament.replay(fixture)
    expect game.frame.score == fixture.score
  }

  expect tournament.standings().sum(row => row.goals_for) > 10
}

fn with_three_chasers(team: Team) -> Team { Team { ..team, substitutes: [assemble(chaser); 3] } }

test "chasers who are replaced by chasers play just the same matches" {
  plain = Tournament.play([chasers(), statues()], seed: 7)
  league = Tournament.play([with_three_chasers(chasers()), statues()], seed: 7)
  expect scores_of(plain) == ["12-7", "3-12"]
  for i in 0..2 {
    expect league.replay(league.fixtures[i]) == plain.replay(plain.fixtures[i])
  }
}

test "statues who are replaced by chasers play a different second half" {
  teams = [chasers(), with_three_chasers(statues())]
  league = Tournament.play(teams, seed: 7)
  expect scores_of(league) == ["10-6", "5-13"]
  expect league.fixtures.map(fixture => league.replay(fixture)[1800].score)
    == [Score { home: 7, away: 2 }, Score { home: 2, away: 5 }]

  var friendly = Match.new(teams[0], teams[1], league.fixtures[0].seed)
  expect friendly.finish() == Score { home: 10, away: 6 }
}

test "substitutes come on in every match of a large league, and change no other team's" {
  var teams = mixed_teams(7)
  plain = Tournament.play(teams, seed: 5, ticks: 251)
  teams[1] = with_substitute(teams[1], shirt: 2, "")
  teams[4] = with_substitute(teams[4], shirt: 3, "turn = 5\ndrive = 100")
  tournament = Tournament.play(teams, seed: 5, ticks: 251)
  for i, fixture in tournament.fixtures {
    var game = Match.new(teams[fixture.home], teams[fixture.away], fixture.seed, ticks: 251)
    expect game.record() == tournament.replay(fixture)
    expect game.frame.score == fixture.score
    if fixture.home is not 1 | 4 and fixture.away is not 1 | 4 {
      expect fixture == plain.fixtures[i]
    }
  }

  expect tournament.fixtures != plain.fixtures
}

test "just the league's own fixtures can be replayed, rewound or reported on" {
  tournament = Tournament.play(mixed_teams(6), ticks: 60)
  real = tournament.fixtures[each(0, 29)]
  var fixtures: List<Fixture> = [
    Fixture { ..real, seed: 9 },
    Fixture { ..real, score: Score { ..real.score, home: real.score.home + 1 } },
    Fixture { ..real, score: Score { ..real.score, away: real.score.away + 1 } },
  ]

  for home in 0..8 {
    for away in 0..8 { fixtures.push(Fixture { ..real, home, away }) }
  }

  for fixture in fixtures {
    if fixture == real {
      var game = tournament.rewind(fixture)
      expect tournament.replay(fixture) == game.record()
      expect tournament.report(fixture).score == fixture.score
    } else {
      expect tournament.rewind(fixture) fails NotPlayed {}
      expect tournament.replay(fixture) fails NotPlayed {}
      expect tournament.report(fixture) fails NotPlayed {}
    }
  }
}

test "no report is given on a match that doesn't end with the score that was recorded" {
  var tournament = Tournament.play(idle_teams(2), ticks: 10)
  tournament.fixtures[1].score.away = 1
  sim.allow_panics(2)
  expect tasks.isolated(() => tournament.report(tournament.fixtures[1])) fails tasks.StopReport {
    ..,
  }

  expect tasks.isolated(() => tournament.season_report()) fails tasks.StopReport { .. }
}

// Returns a player who heads for one place, and from tick `change` on for another. It kicks once.
fn runner(first: (Int, Int), change: Int, second: (Int, Int), kick_at: Int, power: Int) -> Program {
  assemble("""
    tick = tick + 1
    dx = {first.0} - x
    dy = {first.1} - y
    if tick < {change} goto steer
    dx = {second.0} - x
    dy = {second.1} - y
    steer:
    way = angle(dx, dy)
    turn = swing(heading, way)
    far = length(dx, dy)
    drive = far * 10
    if tick != {kick_at} goto done
    kick = {power}
    done:
    """)
}

// In mid-tick, these knock a slow ball to 1,025 units a tick. That's just over two longest strides.
test "a league follows a ball that's knocked just too fast for its strides" {
  var teams = idle_teams(5)
  teams[0].programs = [
    runner((98, -99), change: 42, (27, -39), kick_at: 48, power: 22),
    runner((7, -38), change: 45, (82, 40), kick_at: 16, power: 93),
    runner((39, -41), change: 30, (-87, -60), kick_at: 7, power: 26),
  ]

  teams[1].programs = [
    runner((92, -12), change: 36, (-19, -29), kick_at: 48, power: 78),
    runner((-17, 76), change: 47, (-17, 6), kick_at: 0, power: 0),
    runner((97, -39), change: 23, (-99, 84), kick_at: 43, power: 26),
  ]

  tournament = Tournament.play(teams, ticks: 80)
  fixture = tournament.fixtures[0]
  var game = tournament.rewind(fixture)
  frames = game.record()
  expect game.frame.score == Score { home: 1 }
  expect fixture.score == game.frame.score
  expect tournament.replay(fixture) == frames
}
