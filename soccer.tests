test "a team that's entered as bytes beats one that stands still" {
  source =
    "look = ball_bearing\nturn = ball_bearing\ndrive = ball_seen * 100\nkick = has_ball * 100"
  runner = Program.from_bytes(assemble(source).bytes())
  teams: List<Team> = [
    Team { name: "Statues", programs: [Program.empty(); team_size] },
    Team { name: "Runners", programs: [runner; team_size] },
  ]

  league = Tournament.play(teams)
  expect league.standings().map(row => league.teams[row.team].name) == ["Runners", "Statues"]
}

// README.md's example.
const chaser = """
  turn = 12
  if ball_seen == 0 goto done
  turn = ball_bearing
  look = ball_bearing
  drive = 100
  kick = has_ball * 100
  done:
  """

fn chasers() -> Team {
  Team { name: "Chasers", programs: [assemble(chaser); team_size] }
}

fn statues() -> Team {
  Team { name: "Statues", programs: [Program.empty(); team_size] }
}

// These two return the score that a match ends with, or the error.
fn replayed(league: Tournament, fixture: Fixture) -> Text {
  frames = league.replay(fixture) catch NotPlayed(e) { return "{e}" }
  score = frames[league.ticks].score
  "{score.home}-{score.away}"
}

fn rewound(league: Tournament, fixture: Fixture) -> Text {
  var start = league.rewind(fixture) catch e { return "{e}" }
  score = start.finish()
  "{score.home}-{score.away}"
}

const refusal = "this tournament didn't play that match"

test "a league refuses another's fixture, and goes on to replay its own" {
  strange = Tournament.play([chasers(), statues()], seed: 7).fixtures[0]
  expect strange.score == Score { home: 10, away: 4 }

  league = Tournament.play([statues(), chasers()], seed: 7)
  expect replayed(league, strange) == refusal
  expect rewound(league, strange) == refusal
  expect replayed(league, league.fixtures[0]) == "7-14"
}

test "a league refuses its own fixture with another seed or team" {
  league = Tournament.play([chasers(), statues()], seed: 7)
  own = league.fixtures[0]
  changed = each(Fixture { ..own, seed: 9 }, Fixture { ..own, away: 0 }, Fixture { ..own, away: 5 })
  expect replayed(league, changed) == refusal
  expect rewound(league, changed) == refusal
}

test "a league accepts a fixture from its twin" {
  fixture = Tournament.play([chasers(), statues()], seed: 7).fixtures[0]
  twin = Tournament.play([chasers(), statues()], seed: 7)
  expect replayed(twin, fixture) == "10-4"
  expect rewound(twin, fixture) == "10-4"
}
