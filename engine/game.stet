// A match, in which the programs, the physics and the referee advance together.

part checkpoints, halves

import ./ball { Ball }
import ./geometry { Vector }
import ./lineup { Lineup, Period, Team, Wearers, period_of }
import ./machine { Memory, Thought, Usage, think }
import ./path { Path }
import ./pitch {
  Player, Shirt, Side, per_player, per_shirt, player_count, shirt_of, side_of, team_size,
}
import ./referee { Referee, Ruling, Watch }
import ./robot { Orders, Robots }
import ./senses { Calls, Senses, sense }
import ./table { Score, Table }

pub const ticks_per_second = 20
pub const standard_ticks = 3 * 60 * ticks_per_second

// A match at the end of one tick. The last three fields are indexed by `side.player(shirt)`.
pub data Frame {
  tick: Size,
  score: Score,
  ruling: Ruling,
  ball: Ball,
  ball_path: Path,  // How the ball got here from the frame before.
  robots: Robots,
  senses: [Senses; player_count],     // What each player can tell about this frame.
  thoughts: [Thought; player_count],  // What it remembers, and what it has decided to do next.
}

// A Match owns no memory, so a copy of one is a cheap snapshot that can be played on separately.
pub type Match {
  lineup: Lineup,
  internal referee: Referee,
  pub readonly ticks: Size,
  pub readonly frame: Frame,
}
  claim @frame.score.home + @frame.score.away <= @frame.tick <= @ticks

// Returns a match at its first kickoff. The same teams and seed always play the same match.
pub fn Match.new(home: Team, away: Team, seed: Int = 0, ticks: Size = standard_ticks) -> Match {
  claim never panics
  claim terminates
  claim result.ticks == ticks and result.frame.tick == 0 and result.frame.score == Score {}
  claim result.referee.watch() == Watch {}
  claim every player: Player {
    team = if side_of(player) == :home { home } else { away }
    result.lineup[player].starter == team.programs[shirt_of(player) - 1]
      and result.lineup[player].substitute == team.substitutes[shirt_of(player) - 1]
  }

  // At first a player remembers nothing, and has heard nothing.
  claim result.frame.follows_from(
    Frame { ..result.frame, thoughts: [Thought {}; player_count] },
    result.lineup,
    result.period(),
  )

  lineup = per_player(player => {
    if player < team_size { home.wearers(shirt_of(player)) } else { away.wearers(shirt_of(player)) }
  })

  var referee = Referee.new(seed)
  robots = referee.line_up(after: :kickoff)
  Match { lineup, referee, ticks, frame: first_frame(lineup, period_of(0, ticks), robots) }
}

fn first_frame(lineup: Lineup, period: Period, robots: Robots) -> Frame {
  ball = Ball.new(Vector {})
  senses = per_player(player => {
    sense(player, robots, ball.at, [none; team_size], is_kickoff: true)
  })

  Frame {
    tick: 0,
    score: Score {},
    ruling: :kickoff,
    ball,
    ball_path: Path.at_rest(ball.at),
    robots,
    senses,
    thoughts: per_player(
      player => lineup[player].think(period, Thought {}.memory, senses[player]).0
    ),
  }
}

pub fn Match.is_over(self) -> Bool { @frame.tick >= @ticks }

fn Match.period(self) -> Period { period_of(@frame.tick, @ticks) }

// Plays one tick. The robots carry out their orders, the referee rules, and then each player senses
// the result and decides what to do next.
pub fn Match.step(edit self) {
  require not @is_over()

  claim never panics
  claim terminates
  claim never allocates
  claim never frees
  claim @frame.tick == old @frame.tick + 1 and @ticks == old @ticks and @lineup == old @lineup

  // A player's senses are all that's added to what it remembers.
  claim @frame.follows_from(old @frame, @lineup, @period())

  // A byte arrives one tick after it's sent, and only at the sender's teammates.
  claim every listener: Player, shirt: Shirt {
    @frame.senses[listener].heard[shirt - 1]
      == if shirt == shirt_of(listener) {
        none
      } else {
        (old @frame).thoughts[side_of(listener).player(shirt)].orders.say
      }
  }

  // A goal is given if the whole ball is in it anywhere on this tick's path, and counts once.
  claim every side: Side {
    (@frame.ruling == :goal(side)) == @frame.ball_path.enters_goal(side)
  }

  claim @frame.score.home == old @frame.score.home + Int(@frame.ruling == :goal(:home))
  claim @frame.score.away == old @frame.score.away + Int(@frame.ruling == :goal(:away))
  claim if (old @frame.ruling).stops_play() {
    @frame.ruling == :kickoff
  } else {
    @frame.ball_path.points().first() == old @frame.ball.at
      and @table().ball_follows((old self).table())
  }

  claim @frame.ball_path.points().last() == @frame.ball.at

  // A ball is stuck just when the referee's mark hasn't moved for long enough, and nothing but that
  // or a goal brings a kickoff.
  claim @referee.watch().follows((old @referee).watch(), @frame.ball.at, @frame.ruling)
  claim (@frame.ruling == :kickoff) == (old @frame.ruling).stops_play()

  // A kicker fires when it's told to and is charged, and nothing but time recharges it.
  claim every player: Player {
    @frame.robots[player].kicker_follows(
      (old @frame).robots[player],
      is_asked: (old @frame).thoughts[player].orders.kick > 0
        and not (old @frame.ruling).stops_play(),
    )
  }

  // The ball gets the kicks of just those kickers that fired, and otherwise only rolls.
  claim (old @frame.ruling).stops_play()
    or @table().ball_is_kicked_fairly((old self).table(), (old @frame).orders())

  @advance()
  _ = @frame.consult(@lineup, @period())
}

// The first part of a tick, in which the robots and the ball move, and the referee rules.
inline fn Match.advance(edit self) {
  require not @is_over()

  table = @table().next(@frame.orders())
  @frame.tick += 1
  @frame.score = table.score
  @frame.ruling = table.ruling
  @frame.ball = table.ball
  @frame.ball_path = table.path
  @frame.robots = table.robots
  @referee = table.referee
}

inline fn Match.table(self) -> Table {
  Frame { score, ruling, ball, ball_path, robots, .. } = @frame
  Table { score, ruling, ball, path: ball_path, robots, referee: @referee }
}

inline fn Frame.orders(self) -> [Orders; player_count] {
  per_player(player => @thoughts[player].orders)
}

// The second part of a tick, in which each player senses the frame and thinks. Only
// checkpoints.stet needs the result.
fn Frame.consult(edit self, lineup: Lineup, period: Period) -> Usages {
  claim @follows_from(old self, lineup, period)
  claim every p: Player {
    is_explained(result[p], lineup[p], period, (old @thoughts)[p].memory, @senses[p], @thoughts[p])
  }

  // The radios are read before anyone thinks. Otherwise a later shirt would hear an earlier one in
  // the same tick.
  home_calls = @calls_of(:home)
  away_calls = @calls_of(:away)
  var usages = [Usage {}; player_count]
  for player in 0..player_count {
    invariant every p in 0..player {
      is_explained(
        usages[p],
        lineup[p],
        period,
        (old @thoughts)[p].memory,
        @senses[p],
        @thoughts[p],
      )
    }

    calls = if side_of(player) == :home { home_calls } else { away_calls }
    @senses[player] = sense(player, @robots, @ball.at, calls, is_kickoff: @ruling == :kickoff)
    (@thoughts[player], usages[player]) =
      lineup[player].think(period, @thoughts[player].memory, @senses[player])
  }

  usages
}

spec fn Frame.follows_from(self, before: Frame, lineup: Lineup, period: Period) -> Bool {
  every player: Player {
    @senses[player]
        == sense(player, @robots, @ball.at, before.calls_of(side_of(player)), @ruling == :kickoff)
      and @thoughts[player]
        == lineup[player].think(period, before.thoughts[player].memory, @senses[player]).0
  }
}

fn Frame.calls_of(self, side: Side) -> Calls {
  per_shirt(shirt => @thoughts[side.player(shirt)].orders.say)
}

// Plays the rest of the match.
pub fn Match.finish(edit self) -> Score {
  claim never allocates
  claim never frees
  claim never panics
  claim terminates
  claim result == (old self).after(@ticks - old @frame.tick).frame.score

  while not @is_over() {
    invariant self == (old self).after(@frame.tick - old @frame.tick)
    decreases @ticks - @frame.tick

    @step()
  }

  @frame.score
}

// Plays the rest of the match, and returns this frame and all the later ones. Their memory is
// allocated once, before the first tick.
pub fn Match.record(edit self) -> List<Frame> {
  claim result.size == @ticks - old @frame.tick + 1 and (old self).is_shown_by(result)

  var frames = List.filled(@ticks - @frame.tick + 1, @frame)
  @record_into(edit frames[1..])
  frames
}

// Plays one tick for each of `frames`, and stores its frame there.
pub fn Match.record_into(edit self, edit frames: [Frame]) {
  require frames.size <= @ticks - @frame.tick

  claim never allocates
  claim never frees
  claim never panics
  claim every i in 0..frames.size { frames[i] == (old self).after(i + 1).frame }

  for i, edit frame in frames {
    invariant self == (old self).after(i)
    invariant every done in 0..i { frames[done] == (old self).after(done + 1).frame }

    @step()
    frame = @frame
  }
}

// Returns the match as it will be a tick later.
internal fn Match.next(self) -> Match {
  claim never panics
  claim terminates
  claim result.ticks == @ticks and result.frame.tick == min(@frame.tick + 1, @ticks)

  var game = copy self
  if not game.is_over() { game.step() }
  game
}

internal spec fn Match.after(self, ticks: Int) -> Match {
  claim result.ticks == @ticks and result.frame.tick == min(@frame.tick + max(ticks, 0), @ticks)

  if ticks <= 0 { self } else { @after(ticks - 1).next() }
}

// Says that these are the frames of a match from here on, one for each tick.
internal spec fn Match.is_shown_by(self, frames: [Frame]) -> Bool {
  every i in 0..frames.size { frames[i] == @after(i).frame }
}
