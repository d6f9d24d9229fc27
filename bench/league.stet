// Times a whole association's league: every match, the standings, and a replay for each team. The
// times go to standard error, so that what two builds print can be compared.
//
//     stet build bench/league.stet -o tmp/league && tmp/league [TEAMS [TICKS [TEAMS_WITH_SUBSTITUTES]]]

import soccer { Frame, Tournament }

import ./entries

fn main() {
  numbers = Env.args().filter_map(arg => arg.to_int())
  teams = entries.teams(numbers.get(0) else 64, with_substitutes: numbers.get(2) else 0)

  start = Clock.monotonic()
  league = Tournament.play(teams, seed: 1, ticks: numbers.get(1) else soccer.standard_ticks)
  played = Clock.monotonic()

  for row in league.standings() {
    visitor = (row.team + 5) % league.teams.size
    fixture =
      league.fixtures.first_where(f => f.home == row.team and f.away == visitor) else continue
    Console.print(
      "{row.place}. {league.teams[row.team].name}: {row.points()} points, "
        + "{row.goals_for}-{row.goals_against}. {report(league.replay(fixture))}"
    )
  }

  Log.line("the league took {played - start}, and the replays {Clock.monotonic() - played}")
}

// Sums up what the players knew in a match.
fn report(frames: [Frame]) -> Text {
  var sightings = 0, calls = 0, memories = 0
  for frame in frames {
    for senses in frame.senses {
      sightings += Int(senses.ball is not none) + senses.rivals.count(rival => rival is not none)
      calls += senses.heard.count(byte => byte is not none)
    }

    for thought in frame.thoughts { memories += thought.memory[frame.tick % 24] }
  }

  "{sightings} sightings, {calls} calls, and memories of {memories}"
}
