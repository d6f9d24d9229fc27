import ./geometry { cm }
import ./helpers { chasers, chatty_chaser, frames_of, rolling, statues, team_of }
import ./robot { Orders, Robot }

fn idle_match(ticks: Size) -> Match { Match.new(team_of(""), team_of(""), ticks: ticks) }

fn Match.shoot(edit self, from: Vector, velocity: Vector) { @frame.ball = rolling(from, velocity) }

test "a goal between ticks counts once, and a kickoff follows" {
  var game = idle_match(ticks: 10)
  game.shoot(Vector { x: -120 * cm }, Vector { x: -12 * cm })
  game.step()
  expect game.frame.ruling == :goal(:away) and game.frame.score == Score { away: 1 }

  game.step()
  expect game.frame.ruling == :kickoff and game.frame.ball.at == Vector {}
  expect game.frame.senses.all(senses => senses.hears_whistle)
  expect game.finish() == Score { away: 1 } and game.frame.tick == 10
}

test "a goal in the last tick counts" {
  var game = idle_match(ticks: 1)
  game.shoot(Vector { x: 120 * cm }, Vector { x: 12 * cm })
  expect game.finish() == Score { home: 1 }
}

test "a match of no ticks is a draw" {
  var game = idle_match(ticks: 0)
  expect game.is_over() and game.finish() == Score {}
}

test "teams that stand still get a new kickoff, and no goals" {
  var game = idle_match(ticks: 101)
  expect game.finish() == Score {} and game.frame.ruling == :kickoff
}

test "a kickoff carries out no order but `say`, and keeps the variables" {
  home = team_of("n = n + 1\nsay = n\nif n != 101 goto done\ndrive = 100\nkick = 100\ndone:")
  frames = frames_of(home, statues(), seed: 0, ticks: 102)
  expect frames[100].ruling == :stuck
  expect frames[100].thoughts[0].orders == Orders { drive: 100, kick: 100, say: 101 }

  kickoff = frames[101]
  robot = kickoff.robots[0]
  expect kickoff.ruling == :kickoff
  expect robot.speed == 0 and robot.recharge == 0 and not robot.has_kicked
  expect kickoff.senses[0].heard == [none, 101, 101]
  expect kickoff.thoughts[0].memory[0] == 102
  expect not frames[102].robots[0].has_kicked
}

test "a byte is heard in the next tick only, and by teammates only" {
  caller = "if shirt != 1 goto out\nif done == 1 goto out\nsay = 42\ndone = 1\nout:"
  var game = Match.new(team_of(caller), team_of(""))
  var heard = List<(Int, Int, u8)>()
  for _ in 0..4 {
    for player, senses in game.frame.senses {
      for byte in senses.heard.filter_map(byte => byte) {
        heard.push((game.frame.tick, player, byte))
      }
    }

    game.step()
  }

  expect heard == [(1, 1, 42), (1, 2, 42)]
}

test "six players who all talk and kick keep to the rules" (seed: Int) {
  var game = Match.new(team_of(chatty_chaser), team_of(chatty_chaser), seed, ticks: 200)
  var last_kicks = [-100; player_count]
  while not game.is_over() {
    before = copy game.frame
    game.step()
    for player in 0..player_count {
      for other in 0..player_count {
        if side_of(other) != side_of(player) { continue }

        said = if other == player { none } else { before.thoughts[other].orders.say }
        expect game.frame.senses[player].heard[shirt_of(other) - 1] == said
      }

      if game.frame.robots[player].has_kicked {
        expect game.frame.tick - last_kicks[player] >= 30
        last_kicks[player] = game.frame.tick
      }
    }
  }

  expect last_kicks.any(tick => tick > 0)
}

// Returns the same robots with the teams changing ends.
fn turned_around(robots: Robots) -> Robots {
  per_player(player => {
    robot = robots[(player + team_size) % player_count]
    Robot {
      ..robot,
      at: robot.at.opposite(),
      heading: robot.heading +% 128,
      camera: robot.camera +% 128,
    }
  })
}

test "changing ends changes nothing, up to the next kickoff" (seed: Int) {
  fast = team_of(chatty_chaser)
  slow = team_of(chatty_chaser + "\ndrive = drive / 2")
  var game = Match.new(fast, slow, seed, ticks: 200), twin = Match.new(slow, fast, seed)
  twin.frame = first_frame(twin.lineup, twin.period(), turned_around(game.frame.robots))
  while not game.is_over() and not game.frame.ruling.stops_play() {
    game.step()
    twin.step()
    expect twin.frame.robots == turned_around(game.frame.robots)
    expect twin.frame.ball.at == game.frame.ball.at.opposite()
    expect twin.frame.score == Score { home: game.frame.score.away, away: game.frame.score.home }
  }
}

test "a recording has every frame of the match that's played without one" (seed: Int) {
  var game = Match.new(team_of(chatty_chaser), team_of(chatty_chaser), seed, ticks: 60)
  var recorded = copy game
  frames = recorded.record()
  expect frames.size == 61 and recorded.is_over()
  for frame in frames {
    expect frame == game.frame
    if not game.is_over() { game.step() }
  }
}

test "a match can be recorded in pieces, and a copy plays on by itself" {
  var game = Match.new(chasers(), statues(), seed: 1, ticks: 400)
  for _ in 0..80 { game.step() }
  var twin = copy game

  var buffer = List.filled(10, game.frame)
  game.record_into(edit buffer)
  expect buffer.map(frame => frame.tick) == [81, 82, 83, 84, 85, 86, 87, 88, 89, 90]
  expect buffer[3].ruling == :goal(:home) and buffer[4].ruling == :kickoff

  rest = game.record()
  expect rest.map(frame => Int(frame.tick)) == List.filled_by(311, i => 90 + i)
  expect rest[310].score == Score { home: 2, away: 1 }

  expect twin.frame.tick == 80
  expect twin.finish() == Score { home: 2, away: 1 }
}

test "a recording shows all that each player went by" (seed: Int) {
  team = team_of(chatty_chaser)
  var game = Match.new(team, team, seed, ticks: 120)
  frames = game.record()

  // Away from the table, the same senses lead to the same thoughts.
  for player in 0..player_count {
    var memory = Thought {}.memory
    for frame in frames {
      thought = think(team.programs[shirt_of(player) - 1], memory, frame.senses[player])
      expect thought == frame.thoughts[player]
      memory = thought.memory
    }
  }
}

// Carries out any orders at all, from any start, and checks that nothing impossible happens.
test "no orders break the table" (seed: Int, bursts: List<[Orders; player_count]>, shot: (i8, i8)) {
  var game = Match.new(team_of(""), team_of(""), seed)
  game.shoot(Vector {}, Vector { x: 16 * Int(shot.0), y: 16 * Int(shot.1) })
  for orders in bursts.first_items(30) {
    for _ in 0..15 {
      for player in 0..player_count { game.frame.thoughts[player].orders = orders[player] }
      game.step()
      expect game.frame.ball.velocity.length() <= 12 * cm
      for a, robot in game.frame.robots {
        for other in game.frame.robots[..a] { expect robot.at.minus(other.at).length() >= 12 * cm }
      }
    }
  }
}
