# Whispering Robot Soccer

A tabletop soccer arena, as a Stet package. Teams of three little wheeled robots are driven by byte
programs. Each robot has a turning camera with a narrow cone, a kicker that must recharge, and a
radio that sends one byte a tick. The package plays matches and whole leagues, and returns scores,
replays and what each player knew. PROGRAMS.md says how to write a player.

## Using it
Add it to your project with `stet add PATH/TO/THIS/FOLDER club/soccer`.

```stet
import club/soccer { Program, Side, Team, Tournament }

fn main() {
  chaser = soccer.assemble("""
    turn = 12
    if ball_seen == 0 goto done
    turn = ball_bearing
    look = ball_bearing
    drive = 100
    kick = has_ball * 100
    done:
    """)

  league = Tournament.play([
    Team { name: "Chasers", programs: [chaser, chaser, chaser] },
    Team { name: "Statues", programs: [Program.empty(); 3] },
  ], seed: 7)

  for row in league.standings() {
    Console.print("{row.place}. {league.teams[row.team].name}: {row.points()} points")
  }

  // What the home team's number 3 knew, a quarter of a second into the first match.
  frame = league.replay(league.fixtures[0])[5]
  if frame.senses[Side.home.player(3)].ball is some(ball) {
    Console.print("The ball was {ball.distance} cm away.")
  } else {
    Console.print("The ball was out of sight.")
  }
}
```

- `soccer.assemble(text)` and `Program.from_bytes(bytes)` make a program, or say what's wrong where.
- `Tournament.play(teams, seed, ticks)` has every team play every other, home and away, on all
  cores. A match is 3,600 ticks (three minutes) unless you say otherwise.
- `league.replay(fixture)` plays a match again, and returns a `Frame` for each tick. That has the
  ball and its path since the last tick, the robots, the score and the referee's ruling. What each
  player knew is in its `senses`, and the `thoughts` that hold its variables and orders.
- `Match.new(home, away, seed)` starts one match. `step()` advances its `frame`, `finish()` returns
  the score, and `record()` returns the frames. `record_into` fills a buffer of your own instead.

demo/ is a program to start from. It plays a league of four sample teams, and draws a goal beside
what each player saw and heard. Build it with `stet build demo/main.stet -o tmp/demo`, and run
`tmp/demo`.

## Speed
bench/league.stet plays a league of 64 teams (4,032 matches), and replays one match for each. On
four cores with AVX-512 that takes about 0.45 s and 15 MB, and with AVX2 about 1 s. With 180 teams
it takes 3 s and 34 MB. A `Match` by itself takes about 6 ms on one core. Time what `stet build`
makes, since a development build has no vector code, and can be several times slower on a small
league than `Match`.

- A league plays 32 matches at once in each vector (engine/lanes/). Each team's programs become one
  formula with no jumps, and the physics gives the same fixed-point numbers as a `Match` does.
- It keeps three snapshots of each match, about 500 bytes in all, so that a replay can be recorded
  on four cores.
- Leagues of under five teams, and any team whose loops are too tangled to unroll, play each match
  as a `Match`. The results are the same, and only the time differs.

## What's proved
Apart from the last, these are proved of a `Match`, which is the plain code that defines the game.
That a league's vector code plays the same matches is only tested.

- **A player learns nothing else.** From one tick to the next, its variables and orders depend only
  on its program, its variables and its senses. Its senses are the same on any two tables that
  differ only in what it can't see, feel or hear.
- **Sight.** The ball, the goal or a player is seen exactly when its center is in the cone with no
  robot in the way. That the cone points the right way, and that bearings and distances are right,
  is only tested.
- **Radio.** What a player hears is exactly what its own teammates said one tick before.
- **Goals.** A goal is given exactly when, at some point on the ball's path during the tick, the
  whole ball is over the line and between the posts. It adds one to the right score, a kickoff
  follows, and nothing else changes the score. The ball never ends a tick outside the boards. That
  its path is a sensible one, with no jumps, is only tested.
- **Kickers.** One fires only when it's told to and is charged, and then not again for 30 ticks.
  That one which didn't fire leaves the ball alone is only tested.
- **Programs.** No bytes can crash the loader, and no program can crash or hang its machine.
- **No allocation.** Playing a match never allocates or frees, whether alone, in a tournament or
  into a replay's frames. The fixtures, formulas, snapshots and frames are allocated before play.

## What's only tested
- The bounces, and that robots don't ride over each other, including under random orders.
- That neither end is better, and that a replay is the match that was scored.
- That a league's scores and replays are those of a `Match`. Each part of the vector code is
  compared with the plain code on generated tables and programs, and test/against_plain.sh compares
  whole leagues on the processor's real instructions.
- The assembler, what each instruction does, the kickoffs and the standings.

The ranges of the numbers in the physics are checked at run time. They haven't been exceeded in
tests, including a league of randomly damaged programs.
