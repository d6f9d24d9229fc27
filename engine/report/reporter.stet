// Plays a match and counts what happens in it, without keeping its frames.

import ../game { Frame, Match }
import ../lineup { Team }
import ../pitch { Player, per_player, player_count }
import ./counts { Counts }
import ./credit { Credit, Goal }
import ./flight { Firing, Flight, Kick, blank_kick, times_listed }
import ./lookout { Lookout }
import ./touches { Touches, only_touches_move_the_ball }

pub type AllCounts = [Counts; player_count]

type Lookouts = [Lookout; player_count]

// Like a Match, this owns no memory.
pub type Reporter {
  pub readonly game: Match,
  pub readonly counts: AllCounts = [Counts {}; player_count],
  lookouts: Lookouts = [Lookout {}; player_count],
  flight: Flight? = none,  // There's never a second, since a kick that hits ends the one before.
  credit: Credit = Credit {},
}
  // There's always someone to credit a goal to.
  claim @credit.is_sound() and (@credit != Credit {} or @game.frame.ball.is_on_the_spot())
  claim is_pending(@flight, @game)

spec fn is_pending(in_flight: Flight?, game: Match) -> Bool {
  if in_flight is some(flight) {
    flight.kick.outcome != :missed and flight.kick.tick <= game.frame.tick < game.ticks
  }
}

spec fn times_pending(firing: Firing, in_flight: Flight?) -> Int {
  Int(in_flight is some(flight) and flight.kick.firing() == firing)
}

pub spec fn Reporter.times_pending(self, firing: Firing) -> Int { times_pending(firing, @flight) }

// The kicks whose outcomes became known in one tick. One of them may be from an earlier tick.
pub type Settled {
  slots: [Kick; player_count + 1] = [blank_kick; player_count + 1],
  size: Int where 0 <= it <= player_count + 1 = 0,
}

pub fn Settled.list(self) -> [Kick] { @slots[..@size] }

fn Settled.add(edit self, kick: Kick) {
  proved require @size <= player_count
  claim @list() == (old self).list() + [kick] and @size == old @size + 1

  @slots[@size] = kick
  @size += 1
}

pub data News { kicks: Settled, goal: Goal? }

pub spec fn News.goals(self) -> [Goal] {
  if @goal is some(goal) { [goal] } else { [] }
}

pub fn Reporter.new(game: Match) -> Reporter {
  proved require game.frame.ball.is_on_the_spot()

  Reporter { game }
}

// Plays one tick.
pub fn Reporter.step(edit self) -> News {
  require not @game.is_over()

  claim never allocates
  claim never frees

  // The match goes on just as it would if nobody were watching.
  claim @game == (old @game).next()
  claim kicks_in(@counts) == kicks_in(old @counts) + result.kicks.list().size
  claim match result.goal {
    some(goal) => goal.tick == @game.frame.tick and @game.frame.ruling == :goal(goal.side())
    none => @game.frame.ruling is not :goal(_)
  }

  claim every p: Player { @counts[p].adds_goals((old @counts)[p], p, result.goals()) }
  claim every p: Player {
    @counts[p].adds_kicks((old @counts)[p], p, result.kicks.list())
  }

  // A kick is never dropped or settled twice.
  claim every firing: Firing {
    times_listed(firing, result.kicks.list()) + @times_pending(firing)
      == (old self).times_pending(firing) + Int(firing.is_between(old @game.frame, @game.frame))
  }

  before = copy @game.frame
  note_frame(edit @lookouts, edit @counts, before)
  proof only_touches_move_the_ball(@game)
  @game.step()
  touches = Touches.between(before, @game.frame)

  kicks = settle_kicks(edit @flight, @game, before, touches, @lookouts)
  count_kicks(edit @counts, kicks.list())

  goal = @credit.settle(@game.frame.tick, touches, @game.frame.ruling)
  if goal is some(scored) { count_goal(edit @counts, scored) }
  News { kicks, goal }
}

fn note_frame(edit lookouts: Lookouts, edit counts: AllCounts, frame: Frame) {
  claim every p: Player { counts[p].on_the_ball() == (old counts)[p].on_the_ball() }

  for p in 0..player_count {
    lookouts[p].note(frame.senses[p], frame.thoughts[p].orders.say, edit counts[p])
  }
}

// Follows the kick that's in flight, and the new ones, through the tick that was just played.
fn settle_kicks(
  edit in_flight: Flight?,
  game: Match,
  before: Frame,
  touches: Touches,
  lookouts: Lookouts,
) -> Settled {
  proved require touches == Touches.between(before, game.frame)
  proved require if in_flight is some(flight) {
    flight.kick.outcome != :missed and flight.kick.tick < game.frame.tick
  }

  claim is_pending(in_flight, game)
  claim every firing: Firing {
    times_listed(firing, result.list()) + times_pending(firing, in_flight)
      == times_pending(firing, old in_flight) + Int(firing.is_between(before, game.frame))
  }

  var settled = Settled {}
  if in_flight.take() is some(flight) {
    in_flight = follow(flight, game, before, touches, edit settled)
  }

  tick = game.frame.tick
  for player in 0..player_count {
    invariant settled.size <= player + 1 and is_pending(in_flight, game)
    invariant in_flight is none or every p in player..player_count { not touches.kicks.players[p] }
    invariant every firing: Firing {
      times_listed(firing, settled.list()) + times_pending(firing, in_flight)
        == times_pending(firing, old in_flight)
          + Int(firing.player < player and firing.is_between(before, game.frame))
    }

    if touches.kicks.players[player] {
      flight = Flight.new(tick, player, before.ball.at, lookouts[player])
      in_flight = follow(flight, game, before, touches, edit settled)
    } else if game.frame.robots[player].has_kicked {
      settled.add(Kick { tick, player, outcome: :missed })
    }
  }

  settled
}

// Returns the flight, unless this tick settles it.
fn follow(
  take flight: Flight,
  game: Match,
  before: Frame,
  touches: Touches,
  edit settled: Settled,
) -> Flight? {
  proved require settled.size <= player_count

  flight.follow(game.frame.tick, before.ball.at, touches, game.frame.ruling)
  if not flight.is_over and not game.is_over() { return flight }

  settled.add(flight.kick)
  none
}

fn count_kicks(edit counts: AllCounts, kicks: [Kick]) {
  claim kicks_in(counts) == kicks_in(old counts) + kicks.size
  claim every p: Player { counts[p].adds_kicks((old counts)[p], p, kicks) }
  claim every p: Player { counts[p].adds_goals((old counts)[p], p, []) }

  for kick in kicks { count_kick(edit counts, kick) }
}

fn count_kick(edit counts: AllCounts, kick: Kick) {
  claim kicks_in(counts) == kicks_in(old counts) + 1 by { cases kick.player }
  claim every p: Player { counts[p].adds_kicks((old counts)[p], p, [kick]) }
  claim every p: Player { counts[p].adds_goals((old counts)[p], p, []) }

  match kick.outcome {
    :missed => counts[kick.player].missed += 1
    :scored => counts[kick.player].scored += 1
    :lost => counts[kick.player].lost += 1
    :kept => counts[kick.player].kept += 1
    :passed(pass) => {
      counts[kick.player].passed += 1
      if pass.was_seen { counts[kick.player].seen_passes += 1 }
      if pass.was_called { counts[kick.player].called_passes += 1 }
      counts[pass.receiver].received_passes += 1
    }
  }
}

fn count_goal(edit counts: AllCounts, goal: Goal) {
  claim kicks_in(counts) == kicks_in(old counts)
  claim every p: Player { counts[p].adds_kicks((old counts)[p], p, []) }
  claim every p: Player { counts[p].adds_goals((old counts)[p], p, [goal]) }

  if goal.is_own_goal { counts[goal.player].own_goals += 1 } else { counts[goal.player].goals += 1 }
}

pub fn kicks_in(counts: AllCounts) -> Int {
  made = per_player(player => counts[player].kicks())
  made[0] + made[1] + made[2] + made[3] + made[4] + made[5]
}

// Returns the reporter as it will be a tick later.
fn Reporter.next(self) -> Reporter? {
  claim if result is some(later) { later.is_no_earlier_than(self) }

  if @game.is_over() { return none }

  var reporter = copy self
  _ = reporter.step()
  reporter
}

pub spec fn Reporter.after(self, ticks: Int) -> Reporter {
  if ticks <= 0 { return self }

  before = @after(ticks - 1)
  before.next() else before
}

pub spec fn Reporter.is_no_earlier_than(self, other: Reporter) -> Bool {
  kicks_in(@counts) >= kicks_in(other.counts)
    and @game.frame.score.home >= other.game.frame.score.home
    and @game.frame.score.away >= other.game.frame.score.away
}

pub proof fn totals_only_grow(start: Reporter, earlier: Int, later: Int) {
  require 0 <= earlier <= later
  decreases later
  claim start.after(later).is_no_earlier_than(start.after(earlier))

  if earlier < later { totals_only_grow(start, earlier, later - 1) }
}

// The counts that a match has in its own report, and that it adds to a season's.
pub spec fn final_counts(home: Team, away: Team, seed: Int, ticks: Size) -> AllCounts {
  Reporter.new(Match.new(home, away, seed, ticks)).after(ticks).counts
}

// Returns a new reporter as it will be at full time.
pub fn Reporter.finished(self) -> Reporter {
  proved require @game.frame.tick == 0
  claim never allocates
  claim never frees
  claim result == @after(@game.ticks) and result.game == @game.after(@game.ticks)

  var reporter = copy self
  for tick in 0..@game.ticks {
    invariant reporter == @after(tick) and reporter.game == @game.after(tick)

    _ = reporter.step()
  }

  reporter
}
