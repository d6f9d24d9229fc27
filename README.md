# Whispering Robot Soccer

This Stet package plays tabletop soccer between teams of three little robots, for a contest about
looking up and calling for the ball. Each robot is driven by a small program. It has a camera that
sees only a narrow cone, a kicker that must recharge, and a radio that sends its teammates one byte
each tick. There are 20 ticks in a second.

You enter the teams, and the package plays a league. It gives you the scores, a replay of any match
with what each player knew, and reports for coaches.

## Running a league
Make a project, and add this package to it.

```sh
stet new contest tool empty
cd contest
stet add PATH/TO/THIS/FOLDER club/soccer
```

Put this in src/main.stet, and run it with `stet run src/main.stet`.

```stet
import club/soccer { Program, Side, Team, Tournament }

fn main() {
  // This player turns until it sees the ball, and then drives at it and kicks it.
  chaser = soccer.assemble("""
    turn = 12
    if ball_seen == 0 goto done
    turn = ball_bearing
    look = ball_bearing
    drive = 100
    kick = has_ball * 100
    done:
    """)

  chasers = Team { name: "Chasers", programs: [chaser, chaser, chaser] }

  // These stand still, but a chaser takes over shirt 2 at half time.
  statues = Team {
    name: "Statues",
    programs: [Program.empty(); 3],
    substitutes: [none, chaser, none],
  }

  league = Tournament.play([chasers, statues], seed: 7)
  for fixture in league.fixtures {
    (home, away) = (league.teams[fixture.home], league.teams[fixture.away])
    Console.print("{home.name} {fixture.score.home}-{fixture.score.away} {away.name}")
  }

  for row in league.standings() {
    Console.print("{row.place}. {league.teams[row.team].name}: {row.points()} points")
  }

  // What did the home team's number 3 know, a quarter of a second into the first match?
  frame = league.replay(league.fixtures[0])[5]
  if frame.senses[Side.home.player(3)].ball is some(ball) {
    Console.print("Number 3 saw the ball {ball.distance} cm away.")
  } else {
    Console.print("Number 3 couldn't see the ball.")
  }
}
```

It prints:

```text
Chasers 9-5 Statues
Statues 5-13 Chasers
1. Chasers: 6 points
2. Statues: 0 points
Number 3 saw the ball 45 cm away.
```

Every team plays every other, at home and away. A match lasts three minutes, which is 3,600 ticks,
unless you pass another number as `ticks`. The same teams and seed always give the same results.

Substitutes are optional, and even an empty program counts as one. Each comes on after half of the
ticks, rounded down, in friendlies and leagues alike. Play doesn't stop. The substitute takes over
the robot as it stands, with its own variables, which start at 0.

## What else you can do
- `soccer.assemble(text)` and `Program.from_bytes(bytes)` make a program, or say what's wrong where.
  [PROGRAMS.md](PROGRAMS.md) explains how to write a player.
- `league.replay(fixture)` returns a `Frame` for each tick, with the ball and its path, the robots,
  the score and the referee's ruling. Its `senses` and `thoughts` show what each player knew.
- `league.report(fixture)` and `league.season_report()` say who looked up, called and passed, and
  print as tables. [REPORTS.md](REPORTS.md) explains their numbers.
- `Match.new(home, away, seed)` starts a friendly. `step()` advances its `frame`, `finish()` returns
  the score, and `record()` returns the frames. `record_into` fills a buffer of your own instead.
- `league.rewind(fixture)` returns a league's match as a `Match`, at its first kickoff. Like
  `replay` and `report`, it fails with `NotPlayed` if the fixture isn't one of the league's own. That
  prints as "this tournament didn't play that match".

For a larger example, run `stet build demo/main.stet -o tmp/demo` in this folder, and then
`tmp/demo`. It plays four sample teams, and draws a goal beside what each player saw and heard.

## Limits
- **A misspelled order is caught only if it's a near miss.** The assembler refuses a variable that
  no line reads if, ignoring case, it's an order or is one slip from one. A slip is a character
  added, dropped or changed, or two neighbors swapped. So `dirve = 100` and `Drive = 100` are
  refused, but `drv = 100` assembles, and the robot stands still. Bytes have no names to check.
- **A program's bytes can be cut short with no warning.** Bytes that end between two instructions
  are simply a shorter program. The first 21 of the chaser's 32 bytes load, but never drive or kick.
  Only a cut inside an instruction is refused.
- **Fixtures with the same teams, seed and score can't be told apart.** A fixture gives a team only
  by its position in the list. So a league accepts another league's fixture if those all match, and
  shows its own match.
- **A bounce off a post is coarse in three cases.** The ball moves in strides of about 2 cm. It
  comes off a post as a round ball would, from where its line first meets it, except in these:
  - A graze of under 4 mm can fall between the ends of a stride, and then doesn't turn the ball.
  - A ball that meets a board and then the post in one stride comes off the post as if the board
    hadn't turned it.
  - In a tick in which the ball also runs into a robot, it can be pressed into a post or knocked
    past one, and so go in where a real ball wouldn't.
- **The physics is coarse in scrums.** The ball bounces off a robot only at the end of a stride. One
  that's pinched between robots can overlap them, and its center has been seen 3 cm inside one.
- **Some leagues are slow.** A built program usually plays 64 teams in under a second on four cores.
  That becomes about 6 s if they all name substitutes, and it can be a minute or more if their
  programs loop heavily. A development build is slower too. [SPEED.md](SPEED.md) has the details.
- **As JavaScript, a league of five teams or more is very slow.** For the web, build as WebAssembly,
  without `--dev`, as SPEED.md shows.

## What's proved, and what's only tested
The package has two engines. `Match` is the plain one, which defines the game. A league is mostly
scored by a faster one, which plays many matches at once. These rules are proved of both:

- A player learns nothing beyond its own sensors and its teammates' messages.
- It sees a thing exactly when its center is in the camera's cone, with no robot in the way.
- It hears exactly what its teammates said one tick before.
- A goal is given exactly when the whole ball crosses the line between the posts, even between
  ticks. The ball never ends a tick outside the boards.
- A kicker can't fire again for 30 ticks, and moves only a ball that's in its reach.
- The ball is ruled stuck exactly when PROGRAMS.md says.
- No program can crash or hang a match, leaving aside the checks below.
- Nothing is allocated during play.

It's also proved that a replay has the very frames of its `Match`, and that a starter and its
substitute each play just their own half. A report lists each goal and each kick once, and a
season's report is the total of its matches'.

Two things are checked as the package runs. Before a league starts, the fast engine checks that it
will keep each player's knowledge private, and otherwise leaves the league to `Match`. And a replay
or a report panics if its match isn't the one that was scored. A score that's never replayed or
reported on isn't checked.

These are only tested:

- The fast engine gives each program all of its senses and messages, follows it as `Match` would,
  and gets the same score.
- A tournament keeps the teams, substitutes and length that you gave it.
- The camera points the right way, and its bearings and distances are right.
- The ball rolls and bounces as it should, posts and robots stop it, robots don't ride over each
  other, and neither end is better.
- A report counts looks and calls correctly, gives each kick that hits the ball the right outcome,
  and credits each goal to the right player.
- The assembler, each instruction, the places at a kickoff and the standings are right.

[PROOFS.md](PROOFS.md) gives the exact terms, and says what the proofs leave out.

## Changing the package
Read the rules in [NOTES.md](NOTES.md), and then follow one tick from `Match.step` in
engine/game.stet. [engine/lanes/README.md](engine/lanes/README.md) introduces the fast engine. Check
a change with `stet prove --thorough`, and then `stet test --thorough --scripts`.
