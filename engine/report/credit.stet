// Decides whose goal it is.

import ../pitch { Player, Side, side_of }
import ../referee { Ruling }
import ./touches { Touchers, Touches }

pub data Goal { tick: Size, player: Player, is_own_goal: Bool }

// Returns the team that it counts for.
pub fn Goal.side(self) -> Side {
  if @is_own_goal { side_of(@player).other() } else { side_of(@player) }
}

// Each team's last player to touch the ball since the kickoff, unless a rival has kicked it since.
pub data Credit { home: Player? = none, away: Player? = none }

pub spec fn Credit.is_sound(self) -> Bool {
  (if @home is some(player) { side_of(player) == :home })
    and if @away is some(player) { side_of(player) == :away }
}

// Takes in the next tick, and returns its goal.
pub fn Credit.settle(edit self, tick: Size, touches: Touches, ruling: Ruling) -> Goal? {
  proved require if ruling is :goal(_) { self != Credit {} or not touches.are_none() }
  proved require @is_sound()
  claim @is_sound()
  claim ruling == :kickoff or self != Credit {} or old self == Credit {} and touches.are_none()
  claim match result {
    some(goal) => goal.tick == tick and ruling == :goal(goal.side())
    none => ruling is not :goal(_)
  }

  if ruling == :kickoff { self = Credit {} }
  @note(touches)

  :goal(side) = ruling else return none
  @goal_for(side, tick)
}

fn Credit.note(edit self, touches: Touches) {
  // Kicks at the same moment don't come after each other, so each team may keep its own.
  if touches.kicks.players.has(true) { self = Credit {} }
  @add(touches.kicks)
  @add(touches.bodies)
}

fn Credit.add(edit self, touchers: Touchers) {
  @home = touchers.first_of(:home) else @home
  @away = touchers.first_of(:away) else @away
}

fn Credit.goal_for(self, side: Side, tick: Size) -> Goal {
  proved require self != Credit {}

  (attacker, defender) = if side == :home { (@home, @away) } else { (@away, @home) }
  if attacker is some(player) { return Goal { tick, player, is_own_goal: false } }

  player = defender else never
  Goal { tick, player, is_own_goal: true }
}
