// The referee, who lines up the players, gives goals and restarts a game that has got stuck.

import random

import ./geometry { Vector, cm }
import ./pitch { Side, has_room_for_ball, per_player, scorer, shirt_of, side_of, team_size }
import ./robot { Robot, Robots }

// The referee's mark moves to the ball when that gets this far from it. The ball is stuck when the
// mark hasn't moved for this long.
pub const stuck_distance = 20 * cm
pub const stuck_ticks = 100

// Where each shirt starts, as its own team sees the table.
const formation: [Vector; team_size] = [
  Vector { x: -100 * cm },
  Vector { x: -40 * cm, y: 25 * cm },
  Vector { x: -40 * cm, y: -25 * cm },
]

// After a goal, this player of the team that let it in starts nearer to the ball.
const taker_shirt = 2
const taker_place = Vector { x: -20 * cm }

// Players are put down up to this far from their places, so that kickoffs don't repeat themselves.
const scatter = 5 * cm

// What the referee made of a tick. The tick after a goal or a stuck ball is a kickoff.
pub type Ruling = kickoff | play_on | goal(Side) | stuck

pub fn Ruling.stops_play(self) -> Bool { self is :goal(_) | :stuck }

pub type IdleTicks = Int where 0 <= it <= stuck_ticks

pub type Referee { rng: random.Rng, mark: Vector = Vector {}, idle_ticks: IdleTicks = 0 }
  where mark.is_within(128 * cm)

// A referee's mark, and how many ticks of play in a row have ended without it moving.
pub spec data Watch { mark: Vector = Vector {}, ticks: Int = 0 }

pub spec fn Referee.watch(self) -> Watch { Watch { mark: @mark, ticks: @idle_ticks } }

// The rule for a stuck ball, over one tick that ends with this ball and this ruling.
pub spec fn Watch.follows(self, before: Watch, ball: Vector, ruling: Ruling) -> Bool {
  match ruling {
    :kickoff => self == Watch {}
    :goal(_) => true
    :play_on | :stuck if is_near(ball, before.mark, 20 * cm) => self
        == Watch { mark: before.mark, ticks: min(before.ticks + 1, 100) }
      and (ruling == :stuck) == (@ticks == 100)
    else => self == Watch { mark: ball } and ruling == :play_on
  }
}

pub spec fn is_near(a: Vector, b: Vector, distance: Int) -> Bool {
  (a.x - b.x) * (a.x - b.x) + (a.y - b.y) * (a.y - b.y) < distance * distance
}

pub fn Referee.new(seed: Int) -> Referee { Referee { rng: random.new(seed) } }

pub fn Referee.is_same_as(self, other: Referee) -> Bool {
  claim result == identical(self, other)

  @rng.stand_in() == other.rng.stand_in()
    and @mark == other.mark
    and @idle_ticks == other.idle_ticks
}

// Returns a referee who has held some kickoffs, and has been watching the ball since the last one.
pub fn Referee.resume(seed: Int, kickoffs: Size, mark: Vector, idle_ticks: IdleTicks) -> Referee {
  require mark.is_within(128 * cm)

  var referee = Referee.new(seed)
  for _ in 0..kickoffs { _ = referee.line_up(after: :kickoff) }
  Referee { ..referee, mark, idle_ticks }
}

// Returns the robots in their places for a kickoff, with their kickers charged.
pub fn Referee.line_up(edit self, after: Ruling) -> Robots {
  claim every robot in result { robot.recharge == 0 and not robot.has_kicked }
  claim @watch() == Watch {}

  @mark = Vector {}
  @idle_ticks = 0
  per_player(player => {
    side = side_of(player)
    is_taker = after == :goal(side.other()) and shirt_of(player) == taker_shirt
    place = if is_taker { taker_place } else { formation[shirt_of(player) - 1] }
    slip = Vector { x: @rng.between(-scatter, scatter), y: @rng.between(-scatter, scatter) }
    Robot { at: side.view(place.plus(slip)), heading: side.attack, camera: side.attack }
  })
}

// Rules on a tick of play, given where the ball stopped.
pub fn Referee.rule(edit self, ball: Vector) -> Ruling {
  proved require has_room_for_ball(ball)
  claim result != :kickoff and @watch().follows((old self).watch(), ball, result)

  if scorer(ball) is some(side) { return :goal(side) }

  if ball.minus(@mark).is_shorter_than(stuck_distance) {
    @idle_ticks = min(@idle_ticks + 1, stuck_ticks)
  } else {
    @mark = ball
    @idle_ticks = 0
  }

  if @idle_ticks >= stuck_ticks { :stuck } else { :play_on }
}
