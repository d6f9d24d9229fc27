// The part of a match that the physics and the referee work on. They're given the players' orders,
// and aren't shown anyone's thoughts.

import ./ball { Ball }
import ./geometry { Vector }
import ./path { Path }
import ./pitch { Player, Side, per_player, player_count }
import ./referee { Referee, Ruling }
import ./robot { Orders, Robot, Robots, discs_of, kicks_of, obey, shove }

pub data Score { home: Size = 0, away: Size = 0 }

pub data Table {
  score: Score,
  ruling: Ruling,
  ball: Ball,
  path: Path,
  robots: Robots,
  referee: Referee,
}

// Returns the table a tick later. That tick is a kickoff if play has stopped.
pub fn Table.next(self, orders: [Orders; player_count]) -> Table {
  require @score.home + @score.away < Size.largest()

  claim never panics
  claim every side: Side {
    (result.ruling == :goal(side)) == result.path.enters_goal(side)
  }

  claim result.score.home == @score.home + Int(result.ruling == :goal(:home))
  claim result.score.away == @score.away + Int(result.ruling == :goal(:away))
  claim result.path.points().last() == result.ball.at
  claim result.ball_waits(self)
  claim result.referee.watch().follows(@referee.watch(), result.ball.at, result.ruling)
  claim (result.ruling == :kickoff) == @ruling.stops_play()
  claim if @ruling.stops_play() {
    result.ruling == :kickoff
  } else {
    result.path.points().first() == @ball.at
      and result.ball_follows(self)
      and result.ball_is_kicked_fairly(self, orders)
  }

  claim every player: Player {
    result.robots[player].kicker_follows(
      @robots[player],
      orders[player].kick > 0 and not @ruling.stops_play(),
    )
  }

  var table = copy self
  if table.ruling.stops_play() { table.kick_off() } else { table.play(orders) }
  table
}

fn Table.kick_off(edit self) {
  claim every side: Side { not @path.enters_goal(side) }
  claim every player: Player { @robots[player].kicker_follows((old @robots)[player], false) }

  // The kickers go on recharging as they were.
  lined_up = @referee.line_up(after: @ruling)
  @robots = per_player(player => Robot { ..lined_up[player], recharge: @robots[player].recharge })
  for edit robot in @robots { robot.work_kicker(is_asked: false) }

  @ball = Ball.new(Vector {})
  @path = Path.at_rest(@ball.at)
  @ruling = :kickoff
}

fn Table.play(edit self, orders: [Orders; player_count]) {
  require @score.home + @score.away < Size.largest()

  claim every side: Side { (@ruling == :goal(side)) == @path.enters_goal(side) }
  claim @ball_follows(old self) and @ball_is_kicked_fairly(old self, orders)
  claim @ball_waits(old self)
  claim @ruling != :kickoff and @referee.watch().follows((old @referee).watch(), @ball.at, @ruling)
  claim every player: Player {
    @robots[player].kicker_follows((old @robots)[player], orders[player].kick > 0)
  }

  starts = per_player(player => @robots[player].at)
  kicks = obey(edit @robots, orders, @ball.at)
  shove(edit @robots, starts)
  (@ball, @path) = @ball.after_tick(kicks, discs_of(@robots, starts))
  @ruling = @referee.rule(@ball.at)
  if @ruling == :goal(:home) { @score.home += 1 }
  if @ruling == :goal(:away) { @score.away += 1 }
}

// Says that the ball went from where it was to where it is, with no jumps.
pub spec fn Table.ball_follows(self, before: Table) -> Bool {
  robots = discs_of(@robots, per_player(player => before.robots[player].at))
  @path.leads(before.ball.at, @ball.at, robots) and @path.has_no_jumps(robots)
}

pub spec fn Table.ball_is_kicked_fairly(
  self,
  before: Table,
  orders: [Orders; player_count],
) -> Bool {
  fired = per_player(player => @robots[player].has_kicked)
  kicks = kicks_of(before.robots, fired, orders, before.ball.at)
  robots = discs_of(@robots, per_player(player => before.robots[player].at))
  @ball == before.ball.after_tick(kicks, robots).0
}

// Says that a kickoff puts the ball on the center spot, and only a kick or a body takes it away.
spec fn Table.ball_waits(self, before: Table) -> Bool {
  is_touched = any p: Player {
    @robots[p].has_kicked and before.robots[p].can_reach(before.ball.at)
      or @path.meets(@robots[p].at)
  }

  if @ruling == :kickoff or before.ball.is_on_the_spot() and not is_touched {
    @ball.is_on_the_spot() and @ruling is not :goal(_)
  }
}
