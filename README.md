# Whispering Robot Soccer

A tabletop soccer arena, as a Stet package. Teams of three little wheeled robots are driven by byte
programs. Each robot has a turning camera with a narrow cone, a kicker that must recharge, and a
radio that sends one byte a tick. The package plays matches and whole leagues, and returns scores,
replays, what each player knew and reports for coaches. PROGRAMS.md says how to write a player.

## Using it
Add it to your project with `stet add PATH/TO/THIS/FOLDER club/soccer`.

```stet
import club/soccer { Program, Side, Team, Tournament }

fn main() {
  chaser = soccer.assemble("""
    turn = 12
    if ball_seen == 0 goto done
    turn = ball_bearing
    look = ball_bearing
    drive = 100
    kick = has_ball * 100
    done:
    """)

  league = Tournament.play([
    Team { name: "Chasers", programs: [chaser, chaser, chaser] },
    Team { name: "Statues", programs: [Program.empty(); 3] },
  ], seed: 7)

  for row in league.standings() {
    Console.print("{row.place}. {league.teams[row.team].name}: {row.points()} points")
  }

  // What the home team's number 3 knew, a quarter of a second into the first match.
  frame = league.replay(league.fixtures[0])[5]
  if frame.senses[Side.home.player(3)].ball is some(ball) {
    Console.print("The ball was {ball.distance} cm away.")
  } else {
    Console.print("The ball was out of sight.")
  }

  // Who looked up, who called, and who passed.
  Console.print("{league.season_report()}")
}
```

- `soccer.assemble(text)` and `Program.from_bytes(bytes)` make a program, or say what's wrong where.
- `Tournament.play(teams, seed, ticks)` has every team play every other, home and away, on all
  cores. A match is 3,600 ticks (three minutes) unless you say otherwise.
- `league.replay(fixture)` plays a match again, and returns a `Frame` for each tick. That has the
  ball and its path since the last tick, the robots, the score and the referee's ruling. What each
  player knew is in its `senses`, and the `thoughts` that hold its variables and orders.
- `league.rewind(fixture)` returns that match at its first kickoff, as a `Match`. It and `replay`
  accept only a fixture whose teams, seed and score all equal those of one of the league's own. For
  any other they fail with `NotPlayed`, which prints as "this tournament didn't play that match".
- `Match.new(home, away, seed)` starts one match, and is the way to play a friendly. `step()`
  advances its `frame`, `finish()` returns the score, and `record()` returns the frames.
  `record_into` fills a buffer of your own instead.
- `league.report(fixture)` returns a match's report, and refuses a fixture just as `replay` does.
  `MatchReport.play(home, away, seed, ticks)` plays a whole friendly, and returns its report.
  `league.season_report()` adds up all of a league's matches.

demo/ is a program to start from. It plays a league of four sample teams, prints the season's
report, and draws a goal beside what each player saw and heard. Build it with
`stet build demo/main.stet -o tmp/demo`, and run `tmp/demo`.

## Substitutes
A team may name a substitute for any of its shirts, with `none` for a shirt that has none. An empty
program counts as one. Here a chaser takes over shirt 2:

```stet
statues = Team {
  name: "Statues",
  programs: [Program.empty(); 3],
  substitutes: [none, chaser, none],
}
```

Every substitute comes on at half time, in friendlies and leagues alike. The first half is half of
the match's ticks, rounded down. So in a standard match the starter's orders are carried out in
ticks 1 to 1800, and the orders shown in frame 1800 are the substitute's. In a match of 0 or 1
ticks, the starter never plays.

Play doesn't stop. The substitute takes over the robot as it stands, with its own variables, which
start at 0.

## Reports
A `MatchReport` has the `score`, and lists of `rows`, `kicks` and `goals`. A `SeasonReport` has just
`rows`, with one for each shirt of each team, in the teams' order. Both print as a table with a line
for each shirt, which is about 120 characters wide. A starter and its substitute share one row, and
count as one player below.

A row has its player's `team`, `shirt` and `counts`. In a match, `rows[kick.player]` is the row of a
kick's player, and the same goes for a goal's player and a pass's receiver.

| Counts | What they are |
|-|-|
| `saw_ball`, `saw_teammate`, `said_byte` | The frames in which it did that, out of all but a match's last |
| `longest_without_ball` | Its longest run of those frames without seeing the ball |
| `missed`, `scored`, `lost`, `passed`, `kept` | Its kicks, by outcome |
| `seen_passes`, `called_passes` | Those of its passes that were seen, and that were called |
| `received_passes`, `goals`, `own_goals` | The passes that it received, its goals and its own goals |

In a season each number is a sum, but for the longest run, which is the longest in any one match.

**Touches.** A player touches the ball when its kick hits it, or when the ball bounces or is pushed
off its body, even between frames. A tick's kicks all come at one moment, and its body touches all
at a later one. Where teammates tie, the lowest shirt is taken.

**Kicks.** Every firing of a kicker is listed, by tick, then home before away, and then shirt. It's
*missed* if the ball was out of reach. Otherwise the ball is followed from that same moment, until a
teammate touches it, any other kick hits it, or there's a goal, a stuck ball or full time. The
outcome is the first that fits:

1. *scored*: it was followed into the rivals' goal, deflected or not.
2. *lost*: a rival touched it, even in the final moment, or it was followed into the kicker's own
   goal.
3. *passed*: a teammate touched it at least 20 cm from where it was kicked. That's measured between
   the ball's places as those two ticks began.
4. *kept*: anything else.

A pass is *seen* if the passer saw the receiver in any of the 20 frames before the kick's tick. It's
*called* if the passer heard a byte from the receiver in any of them. **Any byte counts as a call,**
since teams make up their own codes.

**Goals.** Only touches since the last kickoff count. The scorer is the scoring team's last player
to touch the ball. But if that team hasn't touched it, or a defender's kick has hit it since they
last did, it's an own goal by the last defender to touch it.

## Limits
- **Only a near miss is caught as a misspelled order.** The assembler refuses a variable that no
  line reads if its name, ignoring case, is an order or is one slip from one. A slip is a character
  added, dropped or changed, or two neighbors swapped. So `dirve = 100` and `Drive = 100` are
  refused, but `drv = 100` assembles, and the robot stands still. Other unread variables are legal,
  since teams share pieces of programs and watch variables in replays. Bytes have no names to check.
- **Fixtures with the same teams, seed and score can't be told apart.** A fixture gives a team only
  by its position in the list. So if one from another league is alike in all those parts, it's
  accepted, and this league shows its own match.
- **A program's bytes can be cut short with no warning.** The format has no length, so bytes that
  end between two instructions are simply a shorter program. The chaser above has 32 bytes. Its
  first 21 load, but never drive or kick. Only a cut inside an instruction is refused.
- **Built as JavaScript, a league of five teams or more is very slow.** That's the size at which it
  starts to use vector code. As a web page's script, in a development build, four teams of Chasers
  took 1.4 s and five took 52 s, where their matches take 3 s one by one. In an ordinary JavaScript
  build five took 35 to 40 s. **For the web, build as WebAssembly,** without `--dev`, where five
  take under a second. Use `stet build FILE --lib wasm -o DIR`, or in a Stet page, name the module
  that plays the league in `site.Config`'s `wasm` list (`stet doc BROWSER.wasm`).
- **A bounce off a post is coarse in three cases.** The ball moves in strides of about 2 cm. It
  comes off a post as a round ball would, from where its line first meets it, except in these:
  - A graze of under 4 mm can fall between the ends of a stride, and then doesn't turn the ball.
  - A ball that meets a board first, and the post in the same stride, comes off the post as if the
    board hadn't turned it.
  - In a tick in which the ball also runs into a robot, it can be pressed into a post or knocked
    past one, and so go in where a real ball wouldn't.
- **The physics is coarse in scrums.** A bounce off a robot is worked out at the end of a stride,
  when the ball has already run into it. A ball that's pinched between robots can overlap them, with
  its center up to 3 cm inside one in the benchmark's league.

## Speed
bench/league.stet plays a league of 64 teams (4,032 matches), and replays one match for each. On
four cores with AVX-512 that takes 0.5 to 0.9 s and 16 MB, and with AVX2 about twice as long. With
180 teams it takes about 4 s and 37 MB. A `Match` by itself takes about 6 ms on one core. Time what
`stet build` makes, since a development build has no vector code, and can be several times slower on
a small league than `Match`.

- A league plays 32 matches at once in each vector (engine/lanes/). Each team's programs become one
  formula with no jumps, and the physics gives the same fixed-point numbers as a `Match` does.
- It keeps three snapshots of each match, about 550 bytes in all, so that a replay can be recorded
  on four cores.
- Leagues of under five teams, and any team whose loops are too tangled to unroll, play each match
  as a `Match`. The results are the same, and only the time differs.
- A team that names a substitute also plays each match as a `Match`, and its replays are recorded on
  one core. Among 64 teams, each one adds about 0.2 s. If they all name one, the league takes about
  6 s, and with 180 teams about 50 s.
- A team whose loops only just unroll is the slowest kind, and the times for it are only examples,
  not a ceiling. One that's made to be slow added about a second to a league. Leagues of 64 such
  teams have taken 26 s and 320 MB, 29 s, and 62 s with another program. Playing each fixture as a
  plain `Match` can be quicker: eight such teams took 3.3 s as a league, and 0.5 s that way.
- A league does no work for reports until one is asked for. A season's report plays every match
  again as a `Match`, on all cores. For those 64 teams it takes about 7 s (bench/season.stet), and
  about 700 bytes a match, however long they are.
- A match's report takes twice as long as a `Match`. It plays the match twice, so that its lists can
  be allocated beforehand at just the right size.

## What's proved
There are two engines: `Match`, the plain code that defines the game, and the vector code that
scores a league. The vector code first turns each team's programs into one *formula*, and then joins
many teams' formulas in a *plan*.

Three gaps apply to the rules below, and each is only tested:
- that a plan gives each program all of its own senses and calls, and returns the orders that the
  program would give
- that the vector code's score for a fixture is the one that its `Match` would have
- that a tournament keeps the teams, substitutes and length that you gave it. The proofs go by its
  own `teams` and `ticks`.

These rules are proved of both engines, for every tick.

- **A player learns nothing else.** Its variables, orders and call depend only on its senses, its
  own variables and code that's fixed before play. Its senses give away nothing that it can't see,
  feel or hear. In a league, this relies on a check of each plan: see the next section.
- **Sight.** The ball, the goal or a player is seen exactly when its center is in the cone with no
  robot in the way. Both engines give the same bearings and distances. That the cone points the
  right way, and that those numbers are right, is only tested.
- **Radio.** What a player hears is exactly what its own teammates said one tick before.
- **Goals.** A goal is given exactly when, at some point on the ball's path during the tick, the
  whole ball is over the line and between the posts' centers. It adds one to the right score, a
  kickoff follows, and nothing else changes the score. The ball never ends a tick outside the
  boards. That posts and robots stop it is only tested, and Limits says when a post may not.
- **A stuck ball.** A kickoff puts the referee's mark on the center spot, and the mark moves to a
  ball that ends a tick of play 20 cm or more from it. The ball is stuck exactly when 100 ticks of
  play in a row end without the mark moving, unless the last is a goal. A kickoff follows that or a
  goal, and nothing else. So a ball that stays under 10 cm from one place waits 10 seconds at most.
- **The ball's path.** The ball gets from one frame to the next in steps of at most 4 cm along each
  axis, and both engines take the same step at the same velocity. If the whole ball is in a goal at
  any moment of a step, it stays there. Only a bounce near a robot, a post or a board moves it from
  where a step ends, which can leave two of a path's points more than 4 cm apart. In a `Match`, a
  bounce moves it no farther than it had run into things, except that a post may turn its step.
  Rounding aside, that makes the step no longer along either axis than it was along both together.
  In a league, that's only tested.
- **Kickers.** A kicker fires exactly when it's told to and is charged, except at a kickoff. After
  firing, it can't again for 30 ticks. Only one that fires with the ball in reach kicks the ball.
- **No allocation.** Playing a match never allocates or frees, whether alone, in a tournament or
  into a replay's frames. The fixtures, formulas, snapshots and frames are allocated before play.

These are proved too.

- **No program can crash or hang a match or a league,** from loading its bytes to the physics. Every
  index and number stays in range, and every loop ends. The proof doesn't limit time or memory. It
  leaves out the panics in the next section, and the overflow of a 64-bit count that goes up by one.
- **Replays.** A replay has exactly the frames that stepping through the fixture's `Match` gives,
  with every player's senses and variables. So do `record` and `record_into`. `replay`, `rewind` and
  `report` refuse a fixture exactly when it isn't equal to one of the tournament's own.
- **Substitutes.** A shirt's orders and variables are its starter's for the first half, and its
  substitute's, if it has one, for the second. A substitute's variables start at 0. Naming one
  changes nothing until it comes on, and it takes over the robot as it stands. With no substitutes,
  half time changes nothing at all. In a league, a fixture with a substitute has the score of its
  `Match`.
- **Two parts of making a formula.** Simplifying an operation or a choice never changes its value
  (engine/lanes/graph.stet). And a teammate's call is left out of the cells that a formula starts
  from only if that teammate could never say anything (engine/lanes/mind.stet).
- **Reports add up.** Each goal in the score is listed once, with its tick, for the team that got
  it. Each firing of a kicker is listed once, with one outcome, which is *missed* exactly when the
  ball was out of reach. A pass's receiver is one of the passer's teammates. A row's kicks, passes
  and goals are just those in the lists, and a season's rows are the totals of its matches'. Which
  player gets a goal, which of the other outcomes a kick has, and the team and shirt that are named
  on a match's row are only tested.
- **A report's match.** A report's score, goals and kicks are those of the `Match` with the same
  teams, seed and length, and nothing is allocated or freed while it's played.

The main claims are on `Match.step` (engine/game.stet), `Tile.step` (engine/lanes/tile.stet),
`Tournament.play`, `Tournament.replay`, `MatchReport.play` and `Tournament.season_report`, in
proved.stet and engine/halves.stet, and in the two `must` lines of soccer.stet.

## What's checked at run time
- **That a league's plan keeps each player's knowledge private.** Each plan is checked before play
  (engine/lanes/privacy.stet), and it's proved that one which passes is private. If one failed, the
  whole league would be played by `Match`. None has in tests.
- **That a replay is the match that was scored.** `replay` compares it with the fixture's score and
  any snapshots, and panics if they differ. So a score that's never replayed or reported on is never
  checked.
- **That a report is of the match that was scored.** `report` and `season_report` compare each match
  with its fixture's score, and panic if they differ.
- **What a caller has to get right.** `step` and `record_into` can't go past the end of a match, and
  a sum of `Vector`s has to be in range.
- There are five other calls of `panic`, none of which runs in a match. Two are the assembler's
  checks of its own names, one runs as the package is built, and two are for a season's total that
  passes 2^56.

## What's only tested
- That a league's scores are those of a `Match`, where neither team has a substitute. Besides the
  rules above, that needs each formula to do what its programs say, the same shoves, bumps, bounces
  and kickoffs, and each fixture's teams, seed and score to go to and from the right lane. Each part
  of the vector code is compared with the plain code on generated tables and programs. Plans are
  also compared with the machine on pairs of comparisons, each kind of instruction, each place in a
  program and each variable.
  test/against_plain.sh compares whole leagues on the processor's real instructions, with damaged
  programs and wholly random ones.
- How fast the ball rolls, which way it bounces, and that robots don't ride over each other,
  including under random orders. Shots from every side of each post are compared with a real ball,
  in floats, and none that it keeps out may go in (engine/posts.tests).
- That neither end is better.
- A report's counts of looking and calling, who touched the ball, what came of a kick that hit it,
  whether a pass was seen or called, who gets a goal, the order of the lists and the printed table.
  Whole reports are compared with a slow one that searches the frames (engine/report/model.tests).
- The assembler, with its line ends and its check for misspelled orders.
- What each instruction does, the places at a kickoff and the standings.
