// Decides whose goal it is.

import ../pitch { Player, Side }
import ./touches { Touchers, Touches }

// An own goal counts for the team that its player isn't in.
pub data Goal { tick: Size, player: Player, is_own_goal: Bool }

// Each team's last player to touch the ball since the kickoff, unless a rival has kicked it since.
pub data Credit { home: Player? = none, away: Player? = none }

pub fn Credit.note(edit self, touches: Touches) {
  // Kicks at the same moment don't come after each other, so each team may keep its own.
  if touches.kicks.players.has(true) { self = Credit {} }
  @add(touches.kicks)
  @add(touches.bodies)
}

fn Credit.add(edit self, touchers: Touchers) {
  @home = touchers.first_of(:home) else @home
  @away = touchers.first_of(:away) else @away
}

pub fn Credit.goal_for(self, side: Side, tick: Size) -> Goal {
  (attacker, defender) = if side == :home { (@home, @away) } else { (@away, @home) }
  if attacker is some(player) { return Goal { tick, player, is_own_goal: false } }

  player = defender else panic("the ball stays on the center spot until it's touched")
  Goal { tick, player, is_own_goal: true }
}
