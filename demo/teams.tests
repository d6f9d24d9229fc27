import soccer { Match }

fn team_named(name: Str) -> Team {
  all().first_where(team => team.name == name) else panic("no such team")
}

test "every sample team scores against one that stands still, and finishes each thought" {
  statues = Team { name: "Statues", programs: [soccer.Program.empty(); 3] }
  var game = Match.new(all()[each(0..4)], statues, ticks: 1200)
  frames = game.record()
  expect game.frame.score.home > game.frame.score.away
  expect frames.all(frame => frame.thoughts.all(thought => not thought.was_cut_off))
}

test "the Owls play better with radios" {
  set_time_limit(120s)
  var lead = 0
  for seed in 0..8 {
    var game = Match.new(team_named("Whisperers"), team_named("Owls"), seed)
    score = game.finish()
    lead += score.home - score.away
  }

  expect lead > 0
}
