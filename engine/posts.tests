import math { tau }
import random

import ./ball { Ball }
import ./helpers { chasers, frames_of, rolling, statues }
import ./pitch { scorer }
import ./table { Score }

// Says whether a shot goes into the nearer goal. A hard one can come all the way back to the other.
fn goes_in(shot: Ball) -> Bool {
  var ball = copy shot
  for _ in 0..60 { _ = ball.roll([]) }
  scorer(ball.at) == if shot.at.x > 0 { :home } else { :away }
}

test "a straight shot goes in only if it's well inside the post, from any distance" {
  (end, side) = (each(1, -1), each(1, -1))
  (millimeters, goals) = each((235, 61), (245, 0), (250, 0), (260, 0))
  shots = List.filled_by(61, i => {
    at = Vector { x: end * (40 + i) * cm, y: side * millimeters * cm / 10 }
    rolling(at, Vector { x: end * 12 * cm })
  })

  expect shots.count(shot => goes_in(shot)) == goals
}

// Returns how far a vector is from (x, y), in cm.
fn Vector.distance_to(self, x: F64, y: F64) -> F64 {
  (F64(@x) / F64(cm) - x).hypot(F64(@y) / F64(cm) - y)
}

test "a free ball that rolls into a post comes back out" {
  frames = frames_of(chasers(), statues(), seed: 584, ticks: 161)
  expect frames[159].ball.at.distance_to(-115.5, 28.9) < 0.1
  expect frames[159].ball.velocity.distance_to(-4.75, -5.99) < 0.01
  expect frames[160].ball.velocity.distance_to(5.6, -2.8) < 0.5
  expect frames[161].score == Score { home: 1 }
}

test "a post keeps out a goal, at either end" {
  (seed, tick, x, y, home) = each((103, 164, 4.4, -4.0, 1), (4843, 214, -4.7, 7.5, 0))
  frames = frames_of(chasers(), statues(), seed, ticks: tick + 1)
  expect frames[tick].ball.velocity.distance_to(x, y) < 0.5
  expect frames[tick + 1].score == Score { home }
}

test "a shot off the inside of a post goes in" {
  frames = frames_of(chasers(), statues(), seed: 197, ticks: 157)
  expect frames[154].ball.velocity.distance_to(4.0, -5.1) < 0.5
  expect frames[157].score == Score { home: 1, away: 1 }
}

test "posts make no difference to the goals of a match in which the ball never meets one" {
  frames = frames_of(chasers(), statues(), seed: 1, ticks: 400)
  expect frames.filter(frame => frame.ruling is :goal(_)).map(frame => frame.tick) == [84, 314, 333]
  expect frames[400].score == Score { home: 2, away: 1 }
}

// A real ball with no robots near, in floats and cm. It has no strides, and shares no code with the
// engine. It's marked as coarse once it has come to an end board, or grazed a post by under 4 mm.
data RealBall { x: F64, y: F64, vx: F64, vy: F64, is_coarse: Bool = false }

const moments_in_a_tick = 2048

fn RealBall.of(ball: Ball) -> RealBall {
  (at, velocity, unit) = (ball.at, ball.velocity, F64(cm))
  RealBall {
    x: F64(at.x) / unit,
    y: F64(at.y) / unit,
    vx: F64(velocity.x) / unit,
    vy: F64(velocity.y) / unit,
  }
}

fn RealBall.has_scored(self) -> Bool { @x.abs() > 122.0 }

fn RealBall.roll(edit self) {
  for _ in 0..moments_in_a_tick {
    @x += @vx / F64(moments_in_a_tick)
    @y += @vy / F64(moments_in_a_tick)
    if @has_scored() { return }
    if @x.abs() < 117.0 { continue }

    @meet_post(F64(120.0).copysign(@x), F64(26.0).copysign(@y))
    if @x.abs() > 117.9 and @y.abs() > 26.0 { @is_coarse = true }
  }

  @vx = @vx * 31.0 / 32.0 - if @x.abs() > 114.0 { F64(0.125).copysign(@x) } else { 0.0 }
  @vy = @vy * 31.0 / 32.0
}

fn RealBall.meet_post(edit self, post_x: F64, post_y: F64) {
  distance = (@x - post_x).hypot(@y - post_y)
  (out_x, out_y) = ((@x - post_x) / distance, (@y - post_y) / distance)
  into = -(@vx * out_x + @vy * out_y)
  if distance > 3.0 or into <= 0.0 { return }

  along = @vy * out_x - @vx * out_y
  graze = 3.0 - distance * along.abs() / @vx.hypot(@vy)
  if graze < 0.4 { @is_coarse = true }
  @vx = 0.75 * into * out_x - along * out_y
  @vy = 0.75 * into * out_y + along * out_x
}

// Returns a ball that will meet one of the posts in its next tick, from any side and at any speed.
fn any_shot(edit rng: random.Rng) -> Ball {
  loop {
    (end, side) = (F64(2 * rng.below(2) - 1), F64(2 * rng.below(2) - 1))
    (around, way, speed) = (tau * rng.float(), tau * rng.float(), 0.25 + 11.75 * rng.float())
    (x, y) = (end * 120.0 + 3.0 * around.cos(), side * 26.0 + 3.0 * around.sin())
    lead = 0.02 + 0.9 * speed * rng.float()
    at = vector_of(x - lead * way.cos(), y - lead * way.sin())
    if (around - way).cos() < -0.5
        and has_room_for_ball(vector_of(x, y))
        and has_room_for_ball(at)
        and scorer(at) is none {
      return rolling(at, vector_of(speed * way.cos(), speed * way.sin()))
    }
  }
}

fn vector_of(x: F64, y: F64) -> Vector {
  Vector {
    x: (x * F64(cm)).round().to_int() else panic("it's on the table"),
    y: (y * F64(cm)).round().to_int() else panic("it's on the table"),
  }
}

test "a ball comes off a post as a real one would" (seed: Int) {
  var rng = random.new(seed), compared = 0
  for _ in 0..40 {
    var ball = any_shot(edit rng), real = RealBall.of(ball)
    speed = real.vx.hypot(real.vy)
    _ = ball.roll([])
    real.roll()
    if real.is_coarse or real.has_scored() or scorer(ball.at) is not none { continue }

    // A tick's strides round the ball's line by up to half a mm, which can turn a glancing shot by
    // nearly three degrees.
    expect ball.velocity.distance_to(real.vx, real.vy) < 0.05 + speed / 20.0
    expect ball.at.distance_to(real.x, real.y) < 0.3
    compared += 1
  }

  expect compared >= 20
}

// Says whether a real ball rolls back off the rim, if it starts this far to one side of a shot.
fn is_kept_out(shot: Ball, offset: F64) -> Bool {
  var real = RealBall.of(shot)
  speed = real.vx.hypot(real.vy)
  real.x -= offset * real.vy / speed
  real.y += offset * real.vx / speed
  loop {
    real.roll()
    if real.has_scored() or real.is_coarse { return false }
    if real.x.abs() < 114.0 { return true }
  }
}

test "a ball that a real post would keep out, even a mm to either side, never goes in" (seed: Int) {
  var rng = random.new(seed)
  for _ in 0..40 {
    shot = any_shot(edit rng)
    if goes_in(shot) {
      expect not [-0.1, 0.0, 0.1].all(offset => is_kept_out(shot, offset))
    }
  }
}

test "a ball comes off all four posts in just the same way" (seed: Int) {
  var rng = random.new(seed)
  (x, y) = each((1, -1), (-1, 1), (-1, -1))
  var ball = any_shot(edit rng)
  var twin = rolling(ball.at.mirrored(x, y), ball.velocity.mirrored(x, y))
  for _ in 0..10 {
    expect twin.roll([]).points() == ball.roll([]).points().map(point => point.mirrored(x, y))
    expect twin.velocity == ball.velocity.mirrored(x, y)
  }
}

fn Vector.mirrored(self, x: Int, y: Int) -> Vector { Vector { x: @x * x, y: @y * y } }

test "a ball that a robot has pressed into a post can't be kicked on through it" {
  // The first stride of one kick would end deep in the post, and of the other just beyond it.
  (x, y, vx, vy) = each((117.6, 24.9, 12.0, 0.0), (117.46, 25.35, 1.75, -3.75))
  var ball = rolling(vector_of(x, y), vector_of(vx, vy)), real = RealBall.of(ball)
  expect not goes_in(ball)

  _ = ball.roll([])
  real.roll()
  expect ball.velocity.distance_to(real.vx, real.vy) < 0.1
  expect ball.at.distance_to(120.0, 26.0) > 3.0
}
