// Plays a league of 48 teams on all cores, and checks it against replays that are made one by one.
// Most of the teams are damaged copies of the samples, so they do things that nobody planned.

import random
import soccer { Frame, Tournament, cm }

import ../demo/teams
import ../bench/damage { damaged }

const team_count = 48

fn main() {
  var rng = random.new(1), entries = teams.all()
  samples = teams.all()
  while entries.size < team_count {
    var team = copy samples[entries.size % samples.size]
    for edit program in team.programs { program = damaged(program, edit rng) }
    entries.push(team)
  }

  start = Clock.monotonic()
  league = Tournament.play(entries)
  Console.print("{league.fixtures.size} matches took {Clock.monotonic() - start}")

  check(league.fixtures.size == team_count * (team_count - 1), "every pair plays twice")
  rows = league.standings()
  check(rows.sum(row => row.won) == rows.sum(row => row.lost), "each win is someone's loss")

  // Every team plays as often at one end as at the other, so luck is all that can part these.
  home_goals = league.fixtures.sum(fixture => fixture.score.home)
  away_goals = league.fixtures.sum(fixture => fixture.score.away)
  Console.print("home teams scored {home_goals}, and away teams {away_goals}")
  check((home_goals - away_goals).abs() < home_goals / 20, "neither end is better")

  for index in 0..league.fixtures.size by 23 {
    fixture = league.fixtures[index]
    frames = league.replay(fixture)
    check(frames[soccer.standard_ticks].score == fixture.score, "a replay has the same score")
    check(
      frames.count(is_ball_over_a_line) == fixture.score.home + fixture.score.away,
      "goals are real",
    )
  }
}

fn is_ball_over_a_line(frame: Frame) -> Bool {
  frame.ball_path.points().any(point => point.x.abs() > 122 * cm)
}

fn check(holds: Bool, rule: Str) {
  if not holds { panic("this should hold, and doesn't: {rule}") }
}
