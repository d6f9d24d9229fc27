// The numbers that a report gives for each player.

import ../pitch { Player, Shirt }
import ../tally { total }
import ./credit { Goal }
import ./flight { Kick }

pub data Counts {
  // These are numbers of frames, and leave out a match's last.
  saw_ball: Size = 0,
  saw_teammate: Size = 0,
  said_byte: Size = 0,
  longest_without_ball: Size = 0,  // The longest run in which it didn't see the ball.

  // Its kicks, by outcome.
  missed: Size = 0,
  scored: Size = 0,
  lost: Size = 0,
  passed: Size = 0,
  kept: Size = 0,

  seen_passes: Size = 0,
  called_passes: Size = 0,
  received_passes: Size = 0,

  goals: Size = 0,
  own_goals: Size = 0,
}

pub fn Counts.kicks(self) -> Int { @missed + @scored + @lost + @passed + @kept }

// Leaves out the counts of frames.
internal spec fn Counts.on_the_ball(self) -> Counts {
  Counts { ..self, saw_ball: 0, saw_teammate: 0, said_byte: 0, longest_without_ball: 0 }
}

// These two say that a player's counts have grown by just its share of some kicks or goals.
internal spec fn Counts.adds_kicks(self, before: Counts, player: Player, kicks: [Kick]) -> Bool {
  @missed == before.missed + kicks.count(k => k.player == player and k.outcome == :missed)
    and @scored == before.scored + kicks.count(k => k.player == player and k.outcome == :scored)
    and @lost == before.lost + kicks.count(k => k.player == player and k.outcome == :lost)
    and @passed == before.passed + kicks.count(k => k.player == player and k.outcome is :passed(_))
    and @kept == before.kept + kicks.count(k => k.player == player and k.outcome == :kept)
    and @seen_passes
      == before.seen_passes
        + kicks.count(k => k.player == player and k.outcome is :passed(pass) and pass.was_seen)
    and @called_passes
      == before.called_passes
        + kicks.count(k => k.player == player and k.outcome is :passed(pass) and pass.was_called)
    and @received_passes
      == before.received_passes
        + kicks.count(k => k.outcome is :passed(pass) and pass.receiver == player)
}

internal spec fn Counts.adds_goals(self, before: Counts, player: Player, goals: [Goal]) -> Bool {
  @goals == before.goals + goals.count(goal => goal.player == player and not goal.is_own_goal)
    and @own_goals
      == before.own_goals + goals.count(goal => goal.player == player and goal.is_own_goal)
}

internal spec fn Counts.is_total_of(self, matches: [Counts]) -> Bool {
  opaque

  @saw_ball == matches.sum(m => m.saw_ball)
    and @saw_teammate == matches.sum(m => m.saw_teammate)
    and @said_byte == matches.sum(m => m.said_byte)
    and @missed == matches.sum(m => m.missed)
    and @scored == matches.sum(m => m.scored)
    and @lost == matches.sum(m => m.lost)
    and @passed == matches.sum(m => m.passed)
    and @kept == matches.sum(m => m.kept)
    and @seen_passes == matches.sum(m => m.seen_passes)
    and @called_passes == matches.sum(m => m.called_passes)
    and @received_passes == matches.sum(m => m.received_passes)
    and @goals == matches.sum(m => m.goals)
    and @own_goals == matches.sum(m => m.own_goals)
    and (every m in matches { m.longest_without_ball <= @longest_without_ball })
    and (@longest_without_ball == 0
      or any m in matches { m.longest_without_ball == @longest_without_ball })
}

pub proof fn totals_go_on(matches: [Counts], so_far: Counts, next: Counts, sum: Counts) {
  require so_far.is_total_of(matches), sum.is_total_of([so_far, next])
  claim sum.is_total_of(matches + [next])
}

// Adds another match. A run doesn't go on from one match into the next.
internal fn Counts.add(edit self, other: Counts) {
  claim @is_total_of([old self, other])

  self = Counts {
    saw_ball: total(@saw_ball, other.saw_ball),
    saw_teammate: total(@saw_teammate, other.saw_teammate),
    said_byte: total(@said_byte, other.said_byte),
    longest_without_ball: max(@longest_without_ball, other.longest_without_ball),
    missed: total(@missed, other.missed),
    scored: total(@scored, other.scored),
    lost: total(@lost, other.lost),
    passed: total(@passed, other.passed),
    kept: total(@kept, other.kept),
    seen_passes: total(@seen_passes, other.seen_passes),
    called_passes: total(@called_passes, other.called_passes),
    received_passes: total(@received_passes, other.received_passes),
    goals: total(@goals, other.goals),
    own_goals: total(@own_goals, other.own_goals),
  }
}

pub data Row { team: Text, shirt: Shirt, counts: Counts }
