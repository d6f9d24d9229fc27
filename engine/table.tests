test "a kickoff puts the robots back at rest, and their kickers go on recharging" (seed: Int) {
  table = Table {
    score: Score {},
    ruling: each(Ruling.stuck, :goal(:home), :goal(:away)),
    ball: Ball.new(Vector {}),
    path: Path.at_rest(Vector {}),
    robots: [Robot { at: Vector {}, heading: 9, camera: 9, speed: 5, recharge: 7 }; player_count],
    referee: Referee.new(seed),
  }

  var referee = Referee.new(seed)
  lined_up = referee.line_up(after: table.ruling)
  expect table.next([Orders { drive: 100, kick: 100 }; player_count]).robots
    == per_player(player => Robot { ..lined_up[player], speed: 0, recharge: 6 })
}
