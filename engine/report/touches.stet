// Who touched the ball in a tick. It's all read from the frames, so a match does no work for it.

import ../game { Frame, Match }
import ../pitch { Player, Side, per_player, player_count }

// The players who touched the ball at one moment.
pub data Touchers { players: [Bool; player_count] }

// A tick's kicks all come at one moment, and its body touches all at a later one.
pub data Touches { kicks: Touchers, bodies: Touchers }

pub fn Touches.between(before: Frame, after: Frame) -> Touches {
  hits = per_player(p => after.robots[p].has_kicked and before.robots[p].can_reach(before.ball.at))
  Touches {
    kicks: Touchers { players: hits },
    bodies: Touchers { players: per_player(p => after.ball_path.meets(after.robots[p].at)) },
  }
}

pub spec fn Touches.are_none(self) -> Bool {
  every p: Player { not @kicks.players[p] and not @bodies.players[p] }
}

// A kickoff puts the ball on the center spot, and it stays there until somebody touches it.
pub proof fn only_touches_move_the_ball(game: Match) {
  require not game.is_over()

  spec (before, after) = (game.frame, game.next().frame)
  claim if after.ruling == :kickoff
      or before.ball.is_on_the_spot() and Touches.between(before, after).are_none() {
    after.ball.is_on_the_spot() and after.ruling is not :goal(_)
  }
}

// Where teammates tie, this is the one with the lowest shirt.
pub fn Touchers.first_of(self, side: Side) -> Player? {
  if @players[side.player(1)] { return side.player(1) }
  if @players[side.player(2)] { return side.player(2) }
  if @players[side.player(3)] { return side.player(3) }
  none
}

pub fn Touchers.without(self, player: Player) -> Touchers {
  Touchers { players: per_player(p => @players[p] and p != player) }
}
