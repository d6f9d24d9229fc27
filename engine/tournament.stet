// A league in which every team plays every other, at home and away.

import random

import ./fixture { Fixture, engines_disagree }
import ./game { Frame, Match, standard_ticks }
import ./lanes/league { League }
import ./lineup { Team }
import ./replay { record_in_parts }
import ./report/match_report { MatchReport }
import ./report/season_report { SeasonReport, report_on_season }
import ./table { Score }
import ./tally { total }

const points_for_win = 3
const points_for_draw = 1

// A fixture's teams, seed and score aren't those of any of a tournament's own.
pub data NotPlayed {}

NotPlayed is Shown {
  fn text(self) -> Text { "this tournament didn't play that match" }
}

pub data Standing {
  team: Size,
  place: Size = 0,  // This counts from 1. Teams that can't be told apart share a place.
  won: Size = 0,
  drawn: Size = 0,
  lost: Size = 0,
  goals_for: Size = 0,
  goals_against: Size = 0,
}

pub type Tournament {
  pub readonly teams: List<Team>,
  pub readonly fixtures: List<Fixture>,
  pub readonly ticks: Size,  // The length of each match.
  league: League,
}
  claim @league.team_count() == @teams.size and are_fixtures(@fixtures, @teams.size)

Tournament is Equal

// Says that there's a fixture for each two teams at each end, in order.
spec fn are_fixtures(fixtures: [Fixture], team_count: Int) -> Bool {
  fixtures.size == team_count * (team_count - 1)
    and every i in 0..fixtures.size { is_fixture(fixtures[i], i, team_count) }
}

spec fn is_fixture(fixture: Fixture, at: Int, team_count: Int) -> Bool {
  fixture.home < team_count
    and fixture.away < team_count
    and fixture.home != fixture.away
    and at == fixture.home * (team_count - 1) + fixture.away - Int(fixture.away > fixture.home)
}

// Plays every match, on all the machine's cores. The results don't depend on how many it has.
pub fn Tournament.play(
  take teams: List<Team>,
  seed: Int = 0,
  ticks: Size = standard_ticks,
) -> Tournament {
  // A match with a substitute is never scored by the vector code, which wouldn't bring it on.
  claim every fixture in result.fixtures {
    if result.teams[fixture.home].has_substitutes()
        or result.teams[fixture.away].has_substitutes() {
      fixture.score == plain_score(fixture, result.teams, ticks)
    }
  }

  var fixtures = fixtures_for(teams.size, seed)
  seeds = List.filled_by(teams.size, home => seeds_at(home, fixtures, teams.size))
  league = League.play(teams, ticks, seeds)
  fixtures.parallel_each((_, edit fixture) => {
    fixture.score =
      league.score(fixture.home, fixture.away) else play_fixture(fixture, teams, ticks)
  })

  Tournament { teams, fixtures, ticks, league }
}

fn fixtures_for(team_count: Size, seed: Int) -> List<Fixture> {
  claim are_fixtures(result, team_count)

  var fixtures = List<Fixture>(), rng = random.new(seed)
  for home in 0..team_count {
    invariant every i in 0..fixtures.size { is_fixture(fixtures[i], i, team_count) }

    for away in 0..team_count {
      invariant fixtures.size == home * (team_count - 1) + away - Int(away > home)

      if home != away {
        fixtures.push(Fixture { home, away, seed: rng.below(Int.max_value()), score: Score {} })
      }
    }
  }

  fixtures
}

// Returns the seeds of a team's home matches, by away team.
fn seeds_at(home: Size, fixtures: [Fixture], team_count: Size) -> List<Int> {
  proved require home < team_count, are_fixtures(fixtures, team_count)
  claim result.size == team_count

  List.filled_by(team_count, away => if away == home {
    0
  } else {
    fixture_of(home, away, fixtures, team_count).seed
  })
}

fn fixture_of(home: Size, away: Size, fixtures: [Fixture], team_count: Size) -> Fixture {
  proved require home < team_count,
    away < team_count,
    home != away,
    are_fixtures(fixtures, team_count)
  claim result.home == home and result.away == away

  fixtures[home * (team_count - 1) + if away > home { away - 1 } else { away }]
}

spec fn plain_score(fixture: Fixture, teams: [Team], ticks: Size) -> Score {
  require fixture.home < teams.size, fixture.away < teams.size

  Match.new(teams[fixture.home], teams[fixture.away], fixture.seed, ticks).after(ticks).frame.score
}

fn play_fixture(fixture: Fixture, teams: [Team], ticks: Size) -> Score {
  require fixture.home < teams.size, fixture.away < teams.size

  claim never allocates
  claim never frees
  claim result == plain_score(fixture, teams, ticks)

  var game = fixture.start(teams, ticks)
  game.finish()
}

// Returns one of this tournament's matches at its first kickoff, to be stepped through again.
pub fn Tournament.rewind(self, fixture: Fixture) -> Match fails NotPlayed {
  claim succeeds == @fixtures.has(fixture)
  claim if succeeds { result.frame.tick == 0 and result.ticks == @ticks }
  claim if succeeds {
    identical(result, Match.new(@teams[fixture.home], @teams[fixture.away], fixture.seed, @ticks))
  }

  if not @has_played(fixture) { fail NotPlayed {} }
  fixture.start(@teams, @ticks)
}

// Returns every frame of one of this tournament's matches. It panics rather than show a match that
// isn't the one that was scored.
pub fn Tournament.replay(self, fixture: Fixture) -> List<Frame> fails NotPlayed {
  claim succeeds == @fixtures.has(fixture)
  claim if succeeds {
    result.size == @ticks + 1 and @rewind(fixture).is_shown_by(result)
  }

  claim if succeeds { result[@ticks].score == fixture.score }

  start = @rewind(fixture)
  checkpoints = @league.checkpoints(fixture.home, fixture.away, fixture.seed)
  frames = record_in_parts(start, checkpoints) else engines_disagree()
  fixture.confirm(frames[@ticks].score)
  frames
}

// Plays one of this tournament's matches again, and reports on it. It panics rather than describe a
// match that doesn't end with the fixture's score.
pub fn Tournament.report(self, fixture: Fixture) -> MatchReport fails NotPlayed {
  claim succeeds == @fixtures.has(fixture)
  claim if succeeds {
    result.score == fixture.score
      and result
        == MatchReport.play(@teams[fixture.home], @teams[fixture.away], fixture.seed, @ticks)
  }

  if not @has_played(fixture) { fail NotPlayed {} }

  report = MatchReport.play(@teams[fixture.home], @teams[fixture.away], fixture.seed, @ticks)
  fixture.confirm(report.score)
  report
}

// Plays every match again, and adds up each player's rows. It panics as `report` does.
pub fn Tournament.season_report(self) -> SeasonReport {
  claim result.adds_up(@teams, @fixtures, @ticks)

  report_on_season(@teams, @fixtures, @ticks)
}

fn Tournament.has_played(self, fixture: Fixture) -> Bool {
  claim result == @fixtures.has(fixture)

  fixture.home < @teams.size
    and fixture.away < @teams.size
    and fixture.home != fixture.away
    and fixture_of(fixture.home, fixture.away, @fixtures, @teams.size) == fixture
}

// Returns the table, best first: by points, then by goal difference, and then by goals scored.
pub fn Tournament.standings(self) -> List<Standing> {
  var rows = List.filled_by(@teams.size, team => Standing { team })
  for fixture in @fixtures {
    rows[fixture.home].add_match(fixture.score.home, fixture.score.away)
    rows[fixture.away].add_match(fixture.score.away, fixture.score.home)
  }

  rows.sort_by(row => row.rank())
  for i in 0..rows.size {
    is_level = i > 0 and rows[i].rank() == rows[i - 1].rank()
    rows[i].place = if is_level { rows[i - 1].place } else { i + 1 }
  }

  rows
}

pub fn Standing.points(self) -> Int { points_for_win * @won + points_for_draw * @drawn }

// A better team has a lower rank.
fn Standing.rank(self) -> (Int, Int, Int) { (-@points(), @goals_against - @goals_for, -@goals_for) }

fn Standing.add_match(edit self, scored: Size, conceded: Size) {
  @goals_for = total(@goals_for, scored)
  @goals_against = total(@goals_against, conceded)
  @won = total(@won, Int(scored > conceded))
  @drawn = total(@drawn, Int(scored == conceded))
  @lost = total(@lost, Int(scored < conceded))
}
