# The vector code
This folder scores a league quickly, by playing 32 matches at once in the processor's vectors. It
has no rules of its own, and has to give exactly the results of the plain code in engine/.

Read rows.stet first, for its three words. A *lane* is one match's position in a vector, a `Row` has
one number from each of 32 matches, and `Lanes` is a set of lanes. Then read `League.play` in
league.stet, which is the way in, and `Tile.step` in tile.stet, which is one tick.

## Before play
1. Each team's three programs become a `Mind`, which is one formula with no jumps.
2. The teams are dealt into `Group`s of up to 32. A team's *seat* is its position in its group, and
   a `Division` is a group with a list of which team is in each seat.
3. A group is cut into `Batch`es. The teams in a batch share one `Plan`, which lists the steps that
   work out all of their formulas in a workspace of rows.
4. Each team gets a `Wiring`, which says where in the workspace its senses go and its orders are.
5. Each plan is checked, to be sure that it tells no player what another knows.

None of those changes during play.

## During play
A `Tile` plays every match between one group at home and one away. It has a row for each home team,
and a lane for each away team. So all the lanes of a row run the same home programs, and the rows
are transposed for the away teams. Its state is a `Snapshot`, which has:

- a `Scene` for each row, with what can be sensed of its tables
- a `Tables` for each row, with the rest, such as the ball's velocity and the score
- a `Squad` for each team, with its players' bodies, calls and variables in all of its matches

In each tick, `Group.consult` has each team's wiring sense its scene, carries out the plans, and
turns the orders into `Moves`. Then `Tables.step` moves the robots and the ball, and referees.

A league keeps the scores, and a few snapshots from which ../replay.stet can start in mid-match.

## What's left to the plain code
- `Match` plays small or short leagues, and every match of a team whose loops are too tangled.
- It also plays every match of a team that names a substitute. This code knows nothing of half time,
  so it must never play such a team.
- When something unusual happens in a lane, such as a ball at a post or a crush of robots, `redo` in
  tables.stet has the plain physics play that lane's tick.

## The files
| Job | Files, in the order to read them |
|-|-|
| Working in lanes | rows, arithmetic |
| Running a league | league, tile, snapshot, group |
| Turning programs into a formula | mind, tracer, conditions, graph |
| Turning formulas into a plan | tasks, planner, plan, privacy |
| Sensing and acting | squad, wiring, bodies |
| The physics and the referee | tables, shoving, rolling |

The spec types `TableView`, `Move`, `Knowledge`, `Decision`, `Effect` and `Workspace` each describe
a single lane. Only claims use them.
