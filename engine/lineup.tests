import ./assembler { assemble }
import ./game { Frame }
import ./helpers { chatty_chaser, frames_of, statues, team_of, with_substitute }
import ./report/flight { Kick }
import ./report/match_report { MatchReport }

test "a substitute's orders are shown from the frame that ends the first half" {
  (ticks, first) = each((0, 0), (1, 0), (2, 1), (3, 1), (4, 2), (3600, 1800))
  player = each(0..player_count)
  var teams = [team_of("say = 1"), team_of("say = 1")]
  teams[player / 3].substitutes[player % 3] = assemble("say = 2")
  for frame in frames_of(teams[0], teams[1], seed: 0, ticks: ticks) {
    for p, thought in frame.thoughts {
      expect thought.orders.say == if p == player and frame.tick >= first { 2 } else { 1 }
    }
  }
}

test "a substitute's variables start at 0 and are then kept, and nobody else's are touched" {
  home = with_substitute(team_of("n = n + 10\nsecret = 7"), shirt: 2, "count = count + 1")
  frames = frames_of(home, statues(), seed: 0, ticks: 4)
  memories = frames.map(frame => frame.thoughts[1].memory)
  expect memories.map(memory => (memory[0], memory[1]))
    == [(10, 7), (20, 7), (1, 0), (2, 0), (3, 0)]
  expect frames.map(frame => frame.thoughts[0].memory[0]) == [10, 20, 30, 40, 50]
}

test "a starter's last byte reaches the other shirts, and a substitute hears theirs at once" {
  home = with_substitute(team_of("say = shirt"), shirt: 1, "say = 100 + heard2")
  frames = frames_of(with_substitute(home, shirt: 3, ""), statues(), seed: 0, ticks: 4)
  expect frames[2].senses[0].heard == [none, 2, 3]
  expect frames[2].senses[1].heard == [1, none, 3]
  expect frames[2].senses[2].heard == [1, 2, none]
  expect frames[3].senses[1].heard == [102, none, none]
}

test "a substitute waits for the kicker that its starter fired" {
  home = with_substitute(team_of("kick = 100"), shirt: 1, "kick = 50")
  kicks = frames_of(home, statues(), seed: 0, ticks: 64).filter(frame => frame.robots[0].has_kicked)
  expect kicks.map(frame => frame.tick) == [1, 31, 61]
}

test "each program decides its own half, from just what it sensed" (
  seed: Int,
  ticks: u8,
  is_replaced: [Bool; player_count],
) {
  starter = assemble(chatty_chaser)
  substitute = assemble("{chatty_chaser}\ndrive = drive / 2\nsay = count + heard1")
  var teams = [team_of(chatty_chaser), team_of(chatty_chaser)]
  for player in 0..player_count {
    if is_replaced[player] { teams[player / 3].substitutes[player % 3] = substitute }
  }

  frames = frames_of(teams[0], teams[1], seed, ticks)
  for player in 0..player_count {
    change = if is_replaced[player] { Int(ticks / 2) } else { frames.size }
    expect_played_by(starter, player, frames[..change])
    expect_played_by(substitute, player, frames[change..])
  }
}

fn expect_played_by(program: Program, player: Int, frames: [Frame]) {
  var thought = Thought {}
  for frame in frames {
    thought = think(program, thought.memory, frame.senses[player])
    expect frame.thoughts[player] == thought
  }
}

// Expects the only kicks to be misses by the home shirt 1, in these ticks.
fn expect_misses(home: Team, ticks: Size, at: [Size]) {
  expect MatchReport.play(home, statues(), seed: 7, ticks: ticks).kicks
    == at.map(tick => Kick { tick, player: 0, outcome: :missed })
}

test "a substitute first kicks in the first tick of the second half" {
  home = with_substitute(statues(), shirt: 1, "kick = 100")
  expect_misses(home, ticks: 100, at: [51, 81])
  expect_misses(home, ticks: 101, at: [51, 81])
  expect_misses(home, ticks: 102, at: [52, 82])
  expect_misses(home, ticks: 1, at: [1])
}

test "a starter kicks up to the last tick of the first half, if an empty program follows it" {
  var home = statues()
  home.programs[0] = assemble("kick = 100")
  expect_misses(with_substitute(home, shirt: 1, ""), ticks: 62, at: [1, 31])
  expect_misses(with_substitute(home, shirt: 1, ""), ticks: 61, at: [1])
  expect_misses(home, ticks: each(61, 62), at: [1, 31, 61])
}
