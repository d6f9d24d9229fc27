import ./ball { Ball }
import ./geometry { Vector }
import ./referee { Referee }
import ./helpers { chatty_chaser, team_of, with_substitute }

// `count` is read before it's set. The others aren't, and they're set often, seldom and just once.
const forgetful = """
  often = x
  if has_ball == 0 goto not_now
  seldom = count
  not_now:
  if count > 9 goto done
  once = 77
  done:
  """

// Plays up to a tick, and returns a checkpoint that has only the first variable.
fn checkpoint_at(start: Match, tick: Size) -> Checkpoint {
  var game = copy start
  for _ in 1..tick { game.step() }
  before = copy game.frame
  game.step()

  var memories = [[i16(0); variable_count]; player_count]
  var calls: [u8?; player_count] = [none; player_count]
  for player, thought in before.thoughts {
    memories[player][0] = thought.memory[0]
    calls[player] = thought.orders.say
  }

  Frame { score, ruling, ball, robots, .. } = game.frame
  Checkpoint { tick, score, ruling, ball, robots, referee: game.referee, calls, memories }
}

test "a match that's recorded in parts has the same frames" (seed: Int, cuts: [u8; 3]) {
  team = team_of("{chatty_chaser}\n{forgetful}")
  var game = Match.new(team, team, seed, ticks: 256)
  checkpoints = cuts.sorted().map(cut => checkpoint_at(game, Int(cut) + 1))
  expect record_in_parts(game, checkpoints) == game.record()
}

test "so does one with a substitute, with a checkpoint on either side of half time or at it" {
  team = with_substitute(team_of("{chatty_chaser}\n{forgetful}"), shirt: 2, chatty_chaser)
  var game = Match.new(team, team, ticks: 60)
  expect record_in_parts(game, [checkpoint_at(game, each(27..=32))]) == game.record()
}

type Slip = ball | score | call | variable | referee

test "a checkpoint that isn't from the match is noticed" {
  team = team_of("{chatty_chaser}\n{forgetful}\nturn = turn + heard2")
  game = Match.new(team, team, ticks: 60)
  var checkpoint = checkpoint_at(game, 30)
  expect record_in_parts(game, [checkpoint]) is not none

  match each(Slip.all) {
    :ball => checkpoint.ball = Ball.new(checkpoint.ball.at.plus(Vector { y: 1 }))
    :score => checkpoint.score.away += 1
    :call => checkpoint.calls[1] = none
    :variable => checkpoint.memories[0][0] += 256
    :referee => checkpoint.referee = Referee.new(1)
  }

  expect record_in_parts(game, [checkpoint]) is none
}
