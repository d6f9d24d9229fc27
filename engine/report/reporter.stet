// Plays a match and counts what happens in it, without keeping its frames.

import ../game { Frame, Match }
import ../pitch { player_count }
import ./counts { Counts }
import ./credit { Credit, Goal }
import ./flight { Flight, Kick }
import ./lookout { Lookout }
import ./touches { Touches }

// Like a Match, this owns no memory.
pub type Reporter {
  pub readonly game: Match,
  pub readonly counts: [Counts; player_count] = [Counts {}; player_count],
  lookouts: [Lookout; player_count] = [Lookout {}; player_count],
  flight: Flight? = none,  // There's never a second, since a kick that hits ends the one before.
  credit: Credit = Credit {},
}

// The kicks whose outcomes became known in one tick: the tick's own by player, and then an earlier
// one.
pub type Settled = [Kick?; player_count + 1]

pub data News { kicks: Settled, goal: Goal? }

pub fn Reporter.new(game: Match) -> Reporter {
  require game.frame.tick == 0

  Reporter { game }
}

// Plays one tick.
pub fn Reporter.step(edit self) -> News {
  require not @game.is_over()

  for player in 0..player_count {
    said = @game.frame.thoughts[player].orders.say
    @lookouts[player].note(@game.frame.senses[player], said, edit @counts[player])
  }

  before = copy @game.frame
  @game.step()
  touches = Touches.between(before, @game.frame)

  kicks = @settle_kicks(before, touches)
  for settled in kicks {
    if settled is some(kick) { count_kick(edit @counts, kick) }
  }

  goal = @settle_goal(touches)
  if goal is some(scored) { count_goal(edit @counts, scored) }
  News { kicks, goal }
}

fn Reporter.settle_goal(edit self, touches: Touches) -> Goal? {
  if @game.frame.ruling == :kickoff { @credit = Credit {} }
  @credit.note(touches)

  :goal(side) = @game.frame.ruling else return none
  @credit.goal_for(side, @game.frame.tick)
}

fn Reporter.settle_kicks(edit self, before: Frame, touches: Touches) -> Settled {
  var kicks: Settled = [none; player_count + 1]
  if @flight.take() is some(flight) { kicks[player_count] = @follow(flight, before, touches) }

  tick = @game.frame.tick
  for player in 0..player_count {
    if touches.kicks.players[player] {
      flight = Flight.new(tick, player, before.ball.at, @lookouts[player])
      kicks[player] = @follow(flight, before, touches)
    } else if @game.frame.robots[player].has_kicked {
      kicks[player] = Kick { tick, player, outcome: :missed }
    }
  }

  kicks
}

// Follows a kick through the tick that was just played. Returns it if that was the end of it, and
// otherwise keeps it for the next tick.
fn Reporter.follow(edit self, take flight: Flight, before: Frame, touches: Touches) -> Kick? {
  flight.follow(@game.frame.tick, before.ball.at, touches, @game.frame.ruling)
  if flight.is_over or @game.is_over() { return flight.kick }

  @flight = flight
  none
}

fn count_kick(edit counts: [Counts; player_count], kick: Kick) {
  match kick.outcome {
    :missed => counts[kick.player].missed += 1
    :scored => counts[kick.player].scored += 1
    :lost => counts[kick.player].lost += 1
    :kept => counts[kick.player].kept += 1
    :passed(pass) => {
      counts[kick.player].passed += 1
      if pass.was_seen { counts[kick.player].seen_passes += 1 }
      if pass.was_called { counts[kick.player].called_passes += 1 }
      counts[pass.receiver].received_passes += 1
    }
  }
}

fn count_goal(edit counts: [Counts; player_count], goal: Goal) {
  if goal.is_own_goal { counts[goal.player].own_goals += 1 } else { counts[goal.player].goals += 1 }
}

// Returns this reporter as it will be at full time.
pub fn Reporter.finished(self) -> Reporter {
  var reporter = copy self
  while not reporter.game.is_over() {
    decreases reporter.game.ticks - reporter.game.frame.tick

    _ = reporter.step()
  }

  reporter
}
