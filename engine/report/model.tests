// A slow report that searches a match's frames, written from REPORTS.md's words. Of the real one's
// code it shares only `Path.meets`.

import /demo/teams as samples

import ../game { Frame, Match }
import ../geometry { cm }
import ../helpers { chatty_chaser, team_of, with_substitute }
import ../pitch { Player, Side, side_of }
import ./counts { Counts }
import ./credit { Goal }
import ./flight { Kick, Outcome, Pass }
import ./match_report { MatchReport }

// Moment 2t has the kicks of tick t, and moment 2t + 1 has its body touches.
fn touchers(frames: [Frame], moment: Int) -> List<Player> {
  tick = moment / 2
  players: List<Player> = [0, 1, 2, 3, 4, 5]
  players.filter(p => if moment % 2 == 0 {
    frames[tick].robots[p].has_kicked and frames[tick - 1].senses[p].has_ball
  } else {
    frames[tick].ball_path.meets(frames[tick].robots[p].at)
  })
}

fn outcome_of(frames: [Frame], tick: Int, kicker: Player) -> Outcome {
  if not frames[tick - 1].senses[kicker].has_ball { return :missed }

  side = side_of(kicker)
  var touched = List<Player>(), goal: Side? = none, last_tick = tick
  for moment in 2 * tick..2 * frames.size {
    last_tick = moment / 2
    now = touchers(frames, moment).filter(p => p != kicker or moment % 2 == 0 and last_tick > tick)
    touched.extend(now)
    if now.any(p => moment % 2 == 0 or side_of(p) == side) { break }
    if moment % 2 == 0 { continue }
    if frames[last_tick].ruling is :goal(scorer) { goal = scorer }
    if goal is not none or frames[last_tick].ruling == :stuck { break }
  }

  if goal == side { return :scored }
  if goal is not none or touched.any(p => side_of(p) != side) { return :lost }

  receiver = touched.filter(p => p != kicker).min() else return :kept
  if frames[last_tick - 1].ball.at.minus(frames[tick - 1].ball.at).length() < 20 * cm {
    return :kept
  }

  recent = frames[max(tick - 20, 0)..tick]
  :passed(Pass {
    receiver,
    was_seen: recent.any(frame => frame.senses[kicker].teammates[receiver % 3] is not none),
    was_called: recent.any(frame => frame.senses[kicker].heard[receiver % 3] is not none),
  })
}

fn goal_at(frames: [Frame], tick: Int, side: Side) -> Goal {
  kickoff = frames[..tick].find_last_where(frame => frame.ruling == :kickoff) else panic("none")
  var last_defender: Player? = none
  for moment in reverse 2 * kickoff + 2..2 * tick + 2 {
    now = touchers(frames, moment)
    if now.filter(p => side_of(p) == side).min() is some(player) {
      return Goal { tick, player, is_own_goal: false }
    }

    last_defender = last_defender else now.min()
    if moment % 2 == 0 and not now.is_empty() { break }
  }

  Goal { tick, player: last_defender else panic("nobody touched it"), is_own_goal: true }
}

fn counts_of(player: Player, frames: [Frame], kicks: [Kick], goals: [Goal]) -> Counts {
  counted = frames[..frames.size - 1]
  sightings = counted.map(frame => frame.senses[player].ball is not none)
  own = kicks.filter(kick => kick.player == player).map(kick => kick.outcome)
  Counts {
    saw_ball: sightings.count(is_seen => is_seen),
    saw_teammate: counted.count(frame => frame.senses[player].teammates != [none, none, none]),
    said_byte: counted.count(frame => frame.thoughts[player].orders.say is not none),
    longest_without_ball: sightings.split_where(is_seen => is_seen).map(run => run.size).max()
      else 0,
    missed: own.count(outcome => outcome == :missed),
    scored: own.count(outcome => outcome == :scored),
    lost: own.count(outcome => outcome == :lost),
    passed: own.count(outcome => outcome is :passed(_)),
    kept: own.count(outcome => outcome == :kept),
    seen_passes: own.count(outcome => outcome is :passed(pass) and pass.was_seen),
    called_passes: own.count(outcome => outcome is :passed(pass) and pass.was_called),
    received_passes: kicks.count(kick => kick.outcome is :passed(pass) and pass.receiver == player),
    goals: goals.count(goal => goal.player == player and not goal.is_own_goal),
    own_goals: goals.count(goal => goal.player == player and goal.is_own_goal),
  }
}

// This one kicks whenever it can, with the ball or without, at any power, and seldom calls.
const wild = "{chatty_chaser}\nkick = count % 101\nif kick > 90 goto loud\nsay = -1\nloud:"

fn expect_the_same(home: Int, away: Int, seed: Int, ticks: Size) {
  changing = with_substitute(with_substitute(team_of(chatty_chaser), shirt: 1, ""), shirt: 2, wild)
  teams = samples.all() + [team_of(chatty_chaser), team_of(wild), team_of(""), changing]
  var game = Match.new(teams[home], teams[away], seed, ticks)
  frames = game.record()

  var kicks = List<Kick>(), goals = List<Goal>()
  for tick, frame in frames {
    for player, robot in frame.robots {
      if robot.has_kicked {
        kicks.push(Kick { tick, player, outcome: outcome_of(frames, tick, player) })
      }
    }

    if frame.ruling is :goal(side) { goals.push(goal_at(frames, tick, side)) }
  }

  report = MatchReport.play(teams[home], teams[away], seed, ticks)
  expect report.score == game.frame.score
  expect report.kicks == kicks
  expect report.goals == goals
  for player in 0..6 {
    expect report.rows[player].counts == counts_of(player, frames, kicks, goals)
  }
}

test "a long match's report is what its frames show" {
  set_time_limit(120s)
  expect_the_same(each(0..8), each(0..8), seed: 1, ticks: 1500)
}

test "so is a short match's, wherever full time comes" (home: u8, away: u8, seed: Int, ticks: u8) {
  expect_the_same(home % 8, away % 8, seed, ticks)
}
