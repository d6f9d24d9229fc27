// A league in which every team plays every other, at home and away.

import random

import ./game { Checkpoint, Frame, Match, Score, Team, standard_ticks }
import ./lanes/league { League }
import ./replay { record_in_parts }

const points_for_win = 3
const points_for_draw = 1

// One match and its result. A team is given by its position in the tournament's list.
pub data Fixture { home: Size, away: Size, seed: Int, score: Score }

pub data Standing {
  team: Size,
  place: Size = 0,  // This counts from 1. Teams that can't be told apart share a place.
  won: Size = 0,
  drawn: Size = 0,
  lost: Size = 0,
  goals_for: Size = 0,
  goals_against: Size = 0,
}

pub type Tournament {
  pub readonly teams: List<Team>,
  pub readonly fixtures: List<Fixture>,
  pub readonly ticks: Size,  // The length of each match.
  league: League,
}

Tournament is Equal

// Plays every match, on all the machine's cores. The results don't depend on how many it has.
pub fn Tournament.play(
  take teams: List<Team>,
  seed: Int = 0,
  ticks: Size = standard_ticks,
) -> Tournament {
  var fixtures = List<Fixture>(), rng = random.new(seed)
  for home in 0..teams.size {
    for away in 0..teams.size {
      if home != away {
        fixtures.push(Fixture { home, away, seed: rng.below(Int.max_value()), score: Score {} })
      }
    }
  }

  league =
    League.play(teams, ticks, (home, away) => fixtures[position(home, away, teams.size)].seed)
  fixtures.parallel_each((_, edit fixture) => {
    match league.score(fixture.home, fixture.away) {
      some(score) => fixture.score = score
      none => play_fixture(edit fixture, teams, ticks)
    }
  })

  Tournament { teams, fixtures, ticks, league }
}

// Returns where a match is in the list of fixtures.
fn position(home: Int, away: Int, team_count: Int) -> Int {
  home * (team_count - 1) + if away > home { away - 1 } else { away }
}

fn play_fixture(edit fixture: Fixture, teams: [Team], ticks: Size) {
  claim never allocates
  claim never frees

  var game = start(fixture, teams, ticks)
  fixture.score = game.finish()
}

fn start(fixture: Fixture, teams: [Team], ticks: Size) -> Match {
  Match.new(teams[fixture.home], teams[fixture.away], fixture.seed, ticks)
}

// Returns one of this tournament's matches at its first kickoff, to be stepped through again.
pub fn Tournament.rewind(self, fixture: Fixture) -> Match { start(fixture, @teams, @ticks) }

// Returns every frame of one of this tournament's matches. It panics rather than show a match that
// isn't the one that was scored.
pub fn Tournament.replay(self, fixture: Fixture) -> List<Frame> {
  claim result.size == @ticks + 1 and @rewind(fixture).is_shown_by(result)
  claim if @as_played(fixture) is some(played) { result[@ticks].score == played.score }

  // A caller can make up a fixture of its own, which has no checkpoints.
  played = @as_played(fixture)
  checkpoints = if played is none {
    List<Checkpoint>()
  } else {
    @league.checkpoints(fixture.home, fixture.away, fixture.seed)
  }

  if record_in_parts(@rewind(fixture), checkpoints) is some(frames)
      and (played is none or played?.score == frames[@ticks].score) {
    return frames
  }

  panic("a league plays the same matches as the plain code")
}

// Returns the league's own fixture with these teams and this seed.
fn Tournament.as_played(self, fixture: Fixture) -> Fixture? {
  if fixture.home == fixture.away { return none }

  played = @fixtures[position(fixture.home, fixture.away, @teams.size)]
  if played.seed == fixture.seed { played } else { none }
}

// Returns the table, best first: by points, then by goal difference, and then by goals scored.
pub fn Tournament.standings(self) -> List<Standing> {
  var rows = List.filled_by(@teams.size, team => Standing { team })
  for fixture in @fixtures {
    rows[fixture.home].add_match(fixture.score.home, fixture.score.away)
    rows[fixture.away].add_match(fixture.score.away, fixture.score.home)
  }

  rows.sort_by(row => row.rank())
  for i in 0..rows.size {
    is_level = i > 0 and rows[i].rank() == rows[i - 1].rank()
    rows[i].place = if is_level { rows[i - 1].place } else { i + 1 }
  }

  rows
}

pub fn Standing.points(self) -> Int { points_for_win * @won + points_for_draw * @drawn }

// A better team has a lower rank.
fn Standing.rank(self) -> (Int, Int, Int) { (-@points(), @goals_against - @goals_for, -@goals_for) }

fn Standing.add_match(edit self, scored: Size, conceded: Size) {
  @goals_for += scored
  @goals_against += conceded
  if scored > conceded { @won += 1 } else if scored == conceded { @drawn += 1 } else { @lost += 1 }
}
