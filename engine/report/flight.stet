// Follows the ball after a kick, to see what came of it.

import ../game { Frame }
import ../geometry { Vector, cm }
import ../pitch { Player, has_room_for_ball, shirt_of, side_of }
import ../referee { Ruling }
import ./lookout { Lookout }
import ./touches { Touchers, Touches }

const shortest_pass = 20 * cm

// One firing of a kicker.
pub data Kick { tick: Size, player: Player, outcome: Outcome }
  where if outcome is :passed(pass) {
    pass.receiver != player and side_of(pass.receiver) == side_of(player)
  }

// All that's known of a kick as it's made.
pub data Firing { tick: Int, player: Player, has_hit: Bool }

internal spec fn Kick.firing(self) -> Firing {
  Firing { tick: @tick, player: @player, has_hit: @outcome != :missed }
}

pub spec fn times_listed(firing: Firing, kicks: [Kick]) -> Int {
  kicks.count(kick => kick.firing() == firing)
}

// Says that this happened in the tick between two frames.
pub spec fn Firing.is_between(self, before: Frame, after: Frame) -> Bool {
  @tick == after.tick
    and after.robots[@player].has_kicked
    and @has_hit == before.robots[@player].can_reach(before.ball.at)
}

// Something to fill a place for a kick with, before play.
pub const blank_kick = Kick { tick: 0, player: 0, outcome: :missed }

pub type Outcome = missed | scored | lost | passed(Pass) | kept

// The last two say whether the passer saw and heard the receiver in the second before the kick.
pub data Pass { receiver: Player, was_seen: Bool, was_called: Bool }

// A kick that hit the ball. Its outcome is the one that it would have if the match ended now.
pub type Flight {
  pub readonly kick: Kick,
  pub readonly is_over: Bool = false,
  from: Vector,
  lookout: Lookout,  // The kicker's, as it was at the kick.
} where has_room_for_ball(from)

// `from` is the ball's place as the kick's tick began.
pub fn Flight.new(tick: Size, player: Player, from: Vector, lookout: Lookout) -> Flight {
  require has_room_for_ball(from)

  Flight { kick: Kick { tick, player, outcome: :kept }, from, lookout }
}

// Follows the ball through a tick that it began at `ball`. The first such tick is the kick's own.
pub fn Flight.follow(edit self, tick: Size, ball: Vector, touches: Touches, ruling: Ruling) {
  require has_room_for_ball(ball)
  claim @kick.tick == old @kick.tick and @kick.player == old @kick.player
  claim if old @kick.outcome != :missed { @kick.outcome != :missed }

  // Any other kick that hits the ball ends this one.
  claim @is_over or every p: Player {
    not touches.kicks.players[p] or tick == @kick.tick and p == @kick.player
  }

  other_kicks = if tick == @kick.tick { touches.kicks.without(@kick.player) } else { touches.kicks }
  @meet(other_kicks, ball)
  if other_kicks.players.has(true) { @is_over = true }
  if @is_over { return }

  @meet(touches.bodies, ball)
  if @is_over { return }

  if ruling is :goal(side) {
    @kick.outcome = if side == side_of(@kick.player) { :scored } else { :lost }
  }

  @is_over = ruling.stops_play()
}

fn Flight.meet(edit self, touchers: Touchers, ball: Vector) {
  require has_room_for_ball(ball)

  side = side_of(@kick.player)
  if touchers.first_of(side.other()) is not none { @kick.outcome = :lost }

  receiver = touchers.without(@kick.player).first_of(side) else return
  @is_over = true
  if @kick.outcome == :lost or ball.minus(@from).is_shorter_than(shortest_pass) { return }

  @kick.outcome = :passed(Pass {
    receiver,
    was_seen: @lookout.has_just_seen(shirt_of(receiver)),
    was_called: @lookout.has_just_heard(shirt_of(receiver)),
  })
}
