# The proofs and tests in detail
README.md sums up what's proved and what's only tested. This page gives the exact terms.

## What's proved
There are two engines: `Match`, the plain code that defines the game, and the vector code that
scores a league. The vector code first turns each team's programs into one *formula*, and then joins
many teams' formulas in a *plan*.

Three gaps apply to the rules below, and each is only tested:
- that a plan gives each program all of its own senses and calls, and returns the orders that the
  program would give
- that the vector code's score for a fixture is the one that its `Match` would have
- that a tournament keeps the teams, substitutes and length that you gave it. The proofs go by its
  own `teams` and `ticks`.

These rules are proved of both engines, for every tick.

- **A player learns nothing else.** Its variables, orders and call depend only on its senses, its
  own variables and code that's fixed before play. Its senses give away nothing that it can't see,
  feel or hear. In a league, this relies on a check of each plan: see the next section.
- **Sight.** The ball, the goal or a player is seen exactly when its center is in the cone with no
  robot in the way. Both engines give the same bearings and distances. That the cone points the
  right way, and that those numbers are right, is only tested.
- **Radio.** What a player hears is exactly what its own teammates said one tick before.
- **Goals.** A goal is given exactly when, at some point on the ball's path during the tick, the
  whole ball is over the line and between the posts' centers. It adds one to the right score, a
  kickoff follows, and nothing else changes the score. The ball never ends a tick outside the
  boards. That posts and robots stop it is only tested, and README.md's limits say when a post may
  not.
- **A stuck ball.** The referee moves its mark, and rules the ball stuck, exactly as PROGRAMS.md
  says, and its limit of 10 seconds holds. A kickoff follows a stuck ball or a goal, and nothing
  else.
- **The ball's path.** The ball gets from one frame to the next in steps of at most 4 cm along each
  axis, and both engines take the same step at the same velocity. If the whole ball is in a goal at
  any moment of a step, it stays there. Only a bounce near a robot, a post or a board moves it from
  where a step ends, which can leave two of a path's points more than 4 cm apart. In a `Match`, a
  bounce moves it no farther than it had run into things, except that a post may turn its step.
  Rounding aside, that makes the step no longer along either axis than it was along both together.
  In a league, that's only tested.
- **Kickers.** A kicker fires exactly when it's told to and is charged, except at a kickoff. After
  firing, it can't again for 30 ticks. Only one that fires with the ball in reach kicks the ball.
- **No allocation.** Playing a match never allocates or frees, whether alone, in a tournament or
  into a replay's frames. The fixtures, formulas, snapshots and frames are allocated before play.

These are proved too.

- **No program can crash or hang a match or a league,** from loading its bytes to the physics. Every
  index and number stays in range, and every loop ends. The proof doesn't limit time or memory. It
  leaves out the panics in the next section, and the overflow of a 64-bit count that goes up by one.
- **Replays.** A replay has exactly the frames that stepping through the fixture's `Match` gives,
  with every player's senses and variables. So do `record` and `record_into`. `replay`, `rewind` and
  `report` refuse a fixture exactly when it isn't equal to one of the tournament's own.
- **Substitutes.** A shirt's orders and variables are its starter's for the first half, and its
  substitute's, if it has one, for the second. A substitute's variables start at 0. Naming one
  changes nothing until it comes on, and it takes over the robot as it stands. With no substitutes,
  half time changes nothing at all. In a league, a fixture with a substitute has the score of its
  `Match`.
- **Two parts of making a formula.** Simplifying an operation or a choice never changes its value
  (engine/lanes/graph.stet). And a teammate's call is left out of the cells that a formula starts
  from only if that teammate could never say anything (engine/lanes/mind.stet).
- **Reports add up.** Each goal in the score is listed once, with its tick, for the team that got
  it. Each firing of a kicker is listed once, with one outcome, which is *missed* exactly when the
  ball was out of reach. A pass's receiver is one of the passer's teammates. A row's kicks, passes
  and goals are just those in the lists, and a season's rows are the totals of its matches'. Which
  player gets a goal, which of the other outcomes a kick has, and the team and shirt that are named
  on a match's row are only tested.
- **A report's match.** A report's score, goals and kicks are those of the `Match` with the same
  teams, seed and length, and nothing is allocated or freed while it's played.

The main claims are on `Match.step` (engine/game.stet), `Tile.step` (engine/lanes/tile.stet),
`Tournament.play`, `Tournament.replay`, `MatchReport.play` and `Tournament.season_report`, in
proved.stet and engine/halves.stet, and in the two `must` lines of soccer.stet.

## What's checked at run time
- **That a league's plan keeps each player's knowledge private.** Each plan is checked before play
  (engine/lanes/privacy.stet), and it's proved that one which passes is private. If one failed, the
  whole league would be played by `Match`. None has in tests.
- **That a replay is the match that was scored.** `replay` compares it with the fixture's score and
  any snapshots, and panics if they differ. So a score that's never replayed or reported on is never
  checked.
- **That a report is of the match that was scored.** `report` and `season_report` compare each match
  with its fixture's score, and panic if they differ.
- **What a caller has to get right.** `step` and `record_into` can't go past the end of a match, and
  a sum of `Vector`s has to be in range.
- There are four other calls of `panic`, none of which runs in a match. Two are the assembler's
  checks of its own names, one runs as the package is built, and one is for a season's total that
  passes 2^56.

## What's only tested
- That a league's scores are those of a `Match`, where neither team has a substitute. Besides the
  rules above, that needs each formula to do what its programs say, the same shoves, bumps, bounces
  and kickoffs, and each fixture's teams, seed and score to go to and from the right lane. Each part
  of the vector code is compared with the plain code on generated tables and programs. Plans are
  also compared with the machine on pairs of comparisons, each kind of instruction, each place in a
  program and each variable.
  test/against_plain.sh compares whole leagues on the processor's real instructions, with damaged
  programs and wholly random ones.
- How fast the ball rolls, which way it bounces, and that robots don't ride over each other,
  including under random orders. Shots from every side of each post are compared with a real ball,
  in floats, and none that it keeps out may go in (engine/posts.tests).
- That neither end is better.
- A report's counts of looking and calling, who touched the ball, what came of a kick that hit it,
  whether a pass was seen or called, who gets a goal, the order of the lists and the printed table.
  Whole reports are compared with a slow one that searches the frames (engine/report/model.tests).
- The assembler, with its line ends and its check for misspelled orders.
- What each instruction does, the places at a kickoff and the standings.
