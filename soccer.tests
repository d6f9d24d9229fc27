import ./engine/helpers { chaser, chasers, statues }

test "a team that's entered as bytes beats one that stands still" {
  source =
    "look = ball_bearing\nturn = ball_bearing\ndrive = ball_seen * 100\nkick = has_ball * 100"
  runner = Program.from_bytes(assemble(source).bytes())
  teams: List<Team> = [
    Team { name: "Statues", programs: [Program.empty(); team_size] },
    Team { name: "Runners", programs: [runner; team_size] },
  ]

  league = Tournament.play(teams)
  expect league.standings().map(row => league.teams[row.team].name) == ["Runners", "Statues"]
}

// These two return the score that a match ends with, or the error.
fn replayed(league: Tournament, fixture: Fixture) -> Text {
  frames = league.replay(fixture) catch NotPlayed(e) { return "{e}" }
  score = frames[league.ticks].score
  "{score.home}-{score.away}"
}

fn rewound(league: Tournament, fixture: Fixture) -> Text {
  var start = league.rewind(fixture) catch e { return "{e}" }
  score = start.finish()
  "{score.home}-{score.away}"
}

const refusal = "this tournament didn't play that match"

test "a league refuses another's fixture, and goes on to replay its own" {
  strange = Tournament.play([chasers(), statues()], seed: 7).fixtures[0]
  expect strange.score == Score { home: 12, away: 7 }

  league = Tournament.play([statues(), chasers()], seed: 7)
  expect replayed(league, strange) == refusal
  expect rewound(league, strange) == refusal
  expect replayed(league, league.fixtures[0]) == "7-14"
}

test "a league refuses its own fixture with another seed or team" {
  league = Tournament.play([chasers(), statues()], seed: 7)
  own = league.fixtures[0]
  changed = each(Fixture { ..own, seed: 9 }, Fixture { ..own, away: 0 }, Fixture { ..own, away: 5 })
  expect replayed(league, changed) == refusal
  expect rewound(league, changed) == refusal
}

test "a league accepts a fixture from its twin" {
  fixture = Tournament.play([chasers(), statues()], seed: 7).fixtures[0]
  twin = Tournament.play([chasers(), statues()], seed: 7)
  expect replayed(twin, fixture) == "12-7"
  expect rewound(twin, fixture) == "12-7"
}

test "a league reports on its own fixture as on a friendly, and refuses another" {
  league = Tournament.play([chasers(), statues()], seed: 7)
  own = league.fixtures[0]
  expect league.report(own) == MatchReport.play(chasers(), statues(), own.seed)

  changed = Fixture { ..own, score: Score { home: 12, away: 8 } }
  expect ("{league.report(changed).score.away}" catch e { "{e}" }) == refusal
}

test "a substitute is named as README.md shows" {
  program = assemble(chaser)
  team = Team {
    name: "Statues",
    programs: [Program.empty(); 3],
    substitutes: [none, program, none],
  }

  league = Tournament.play([chasers(), team], seed: 7)
  expect replayed(league, league.fixtures[0]) == "9-5"
}

// Five teams are enough for a league to turn their programs into formulas.
fn expect_score(sources: [Str; team_size], score: Score) {
  programs = [assemble(sources[0]), assemble(sources[1]), assemble(sources[2])]
  var teams = List.filled(5, statues())
  teams[0] = Team { name: "First", programs }
  fixture = Tournament.play(teams, seed: 7).fixtures[0]
  var alone = Match.new(teams[0], teams[1], fixture.seed)
  expect alone.finish() == score
  expect fixture.score == score
}

test "a league tells two comparisons of the same things apart" {
  source = """
    turn = -4
    if ball_bearing < 0 goto done
    turn = 0
    if ball_bearing == 0 goto done
    turn = 4
    done:
    look = ball_bearing
    drive = 100
    kick = has_ball * 100
    """

  expect_score([source, source, source], Score { home: 6, away: 1 })
}

const listener = "if heard1 != 100 goto done\n" + chaser

test "a call late in a long program is heard in a league" {
  caller = "drive = 0\n".repeat(200) + "say = 100"
  expect_score([caller, listener, listener], Score { home: 12, away: 3 })
}

test "a call that's set by sin is heard in a league" {
  expect_score(["say = sin(64, 100)", listener, listener], Score { home: 12, away: 3 })
}
