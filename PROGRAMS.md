# Writing a player

A team is three programs, one for each shirt. Twenty times a second, each program runs from its
first line: it reads its sensors, and sets its orders for the next tick.

```
# Look around until the ball is in sight. Then chase it, and tell the team how far away it is.
  if ball_seen == 1 goto chase
  look = camera + 24
  end
chase:
  look = ball_bearing
  turn = ball_bearing
  drive = 100
  kick = has_ball * 100
  say = min(ball_distance, 255)
```

demo/programs/ has more, including a keeper and a way to call for a pass.

A shirt may also have a substitute, which is written in just the same way, and takes over at half
time. There's no whistle for that, so it may start anywhere on the table, and on the move. Its
variables start at 0, whatever its starter's were.

In a standard match, the starter's orders are carried out in ticks 1 to 1800, so the orders shown in
frame 1800 are the substitute's. In a match of 0 or 1 ticks, the starter never plays.

## The table
It's 240 cm by 160 cm, with boards all around and goals that are 52 cm wide. The center spot is
0, 0. Whichever end a team plays at, it sees the goal that it attacks at x = 120, with positive y to
its left. A robot is 14 cm across, and the ball 4 cm.

A full turn is 256 steps, and left is positive. A *heading* goes from 0 to 255, and 0 is up the
table. A *bearing* goes from -128 to 127, and 0 is the way that the body faces.

## A stuck ball
The referee keeps a mark, which is the center spot at a kickoff. When a tick of play ends with the
ball 20 cm or more from the mark, the mark moves to the ball. The ball is stuck when 100 ticks of
play in a row end without the mark moving, unless the last is a goal, and then there's a new
kickoff. So a ball that stays under 10 cm from one place waits 10 seconds at most.

## Sensors
| Cell | Name | What it holds |
|-|-|-|
| 0 | `zero` | 0 |
| 1 | `shirt` | 1, 2 or 3. Shirt 1 starts in front of its own goal |
| 2, 3 | `x`, `y` | Its own place, in cm |
| 4 | `heading` | The way that it faces |
| 5 | `camera` | The camera's bearing |
| 6 | `recharge` | The ticks until it can kick. It can kick now if this is 0 |
| 7 | `has_ball` | 1 if the ball is at the kicker: within 3 cm of the body, and 45° of straight ahead |
| 8 | `bumping` | 1 if it has just hit a robot or the table's rim |
| 9 | `whistle` | 1 at a kickoff, when the ball is on the center spot |
| 10–12 | `ball_seen`, `ball_bearing`, `ball_distance` | 1, a bearing and a distance in cm, or all 0 if it's out of sight |
| 13–15 | `goal_seen` and so on | The same, for the middle of the goal that it attacks |
| 16–24 | `mate1_seen` to `mate3_distance` | The same, for each teammate by shirt |
| 25–33 | `rival1_seen` to `rival3_distance` | The same, for each opponent |
| 34–36 | `heard1`, `heard2`, `heard3` | The byte that this teammate said in the tick before, or -1. Nobody hears themselves |

The camera sees 16 steps to each side, which makes a cone of 45°, and any distance. A thing is seen
if its center is in the cone, and no other robot is on the line to that center.

## Orders
Each tick, `say` starts at -1 and the others at 0. A `drive` or a `kick` that's out of range gets
the motor's best. A bearing goes around the circle instead, so `turn = 200` is `turn = -56`, which
turns right.

| Cell | Name | What it does |
|-|-|-|
| 37 | `drive` | Sets the speed, from -100 to 100. Full speed is 3 cm a tick, and takes 4 ticks to reach |
| 38 | `turn` | Turns the body toward this bearing, by up to 12 steps |
| 39 | `look` | Turns the camera toward this bearing, by up to 24 steps. It can go all the way around, and the body's turn doesn't drag it along |
| 40 | `kick` | Kicks straight ahead, with a power from 1 to 100. Full power is 12 cm a tick. Hit or miss, the next kick is at least 30 ticks later |
| 41 | `say` | Sends the number's low byte to both teammates. A negative number sends nothing |

## Instructions
There's one on each line, with spaces around its signs, and `#` starts a comment. `a` and `b` are
names or whole numbers. Any new name that a line sets is a variable, which starts at 0 and is kept
for as long as the program plays. There's room for 64 variables (cells 64 to 127) and 256
instructions.

A variable that no line reads is refused if it looks like a misspelled order: `Drive`, `dirve`, or
even `way`, which is one letter from `say`. If you only want to watch it in a replay, rename it.

| Code | Line | Notes |
|-|-|-|
| 0 | `end` | Finishes this tick, as the last line does |
| 1–4 | `if a == b goto label`, and `!=`, `<`, `<=` | Also `>`, `>=` and a plain `goto label`. `label:` has a line to itself |
| 5–9 | `name = a + b`, and `-`, `*`, `/`, `%` | Also `name = a`. Division rounds toward 0, and dividing by 0 gives 0 |
| 10, 11 | `name = a & b`, and `\|` | Bits |
| 12, 13 | `name = min(a, b)`, and `max` | |
| 14 | `name = swing(a, b)` | The shortest turn from heading `a` to heading `b` |
| 15, 16 | `name = angle(a, b)`, and `length` | The heading and the length of a move by `a` along x and `b` along y |
| 17, 18 | `name = cos(a, b)`, and `sin` | The x and the y of a move of length `b` at heading `a` |

Numbers go from -32768 to 32767, and wrap around. A program gets 256 steps in a tick. If it uses
them all, the orders that it has set so far stand, and it starts from the top in the next tick.

## In bytes
`program.bytes()` writes this format, and `Program.from_bytes` checks and loads it. Every
instruction has the same four parts, even if it doesn't use them all:

1. A byte with the code. Add 128 if `a` is a number, and 64 if `b` is.
2. A byte with the cell to set, or the instruction to jump to, counting from 0. A jump past the last
   instruction ends the tick.
3. `a`: a cell in one byte, or a number in two, with the low byte first.
4. `b`, in the same way.

So `turn = ball_bearing * -2` is `47 26 0b fe ff`, in hex.
