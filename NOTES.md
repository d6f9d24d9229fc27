# Notes

## Rules that must always hold
1. A player learns nothing beyond its own sensors and its team's messages.
2. A player sees just what's inside its camera's cone, and not behind another player.
3. A byte reaches the sender's teammates exactly one tick later, and never reaches the other team.
4. A goal counts when the whole ball crosses the line between the posts, even between ticks, and at
   no other time.
5. A ball that a real post would keep out never goes in off it, apart from rounding and the three
   coarse cases in README.md's limits.
6. Nobody kicks again until their kicker has recharged.
7. No program can crash or hang a match, and nothing is allocated during play, even for a report.
8. Neither end of the table is better.
9. There's just one match for each fixture. The league's score, the replay and the report are all
   those of its `Match`. So a change to the physics, the senses, the machine or the referee has to
   be made in engine/lanes/ too.
10. Reports add up. Every goal in the score is credited exactly once, every kick has exactly one
    outcome, and a season is the total of its matches.
11. A starter gives all of its shirt's orders for the first half of the ticks, rounded down. Its
    substitute gives all the rest, with its own variables, which start at 0. Half time does nothing
    else, and nothing at all to a shirt with no substitute.

## Other rules
- The ball is dead the moment that it's wholly over a line. A goal in the last tick counts, and an
  own goal counts for the other team.
- After a goal, the team that let it in starts with its number 2 nearest to the ball. The kickoff
  after a stuck ball favors nobody.
- A kickoff takes one tick, in which no order is carried out but `say`. Variables are kept, and
  kickers go on recharging.
- The kicker and the radio belong to the shirt. A substitute waits out its starter's recharge, and
  at once hears what the other two shirts said a tick before. They hear its starter's last byte, but
  it doesn't.
- Players start up to 5 cm from their places in the formation, along each axis. That's all that the
  seed decides.
- The outer 4 cm of the table slope inward, even in front of a goal. Robots can't go there, and a
  ball that stops partly over the line rolls back.
- Robots push each other, with no fouls. Their centers stay at least 12 cm apart.
- The ball moves in straight strides of about 2 cm, and never over 4 cm along an axis. So one that a
  robot speeds up very sharply in mid-tick goes a little less far in that tick.
- A ball keeps three quarters of its speed into a post, and all of its speed along it, and goes on
  for the rest of its stride. A replay's path has just the ends of strides, so it cuts that corner.
- A ball that a robot has pressed into a post bounces from where it lies, and the post pushes it out.
- Kicks in the same tick add up, to the ball's top speed of 12 cm a tick.
- A line of a program ends with LF, CR LF or a CR alone.
- A win is 3 points and a draw 1. Goal difference breaks ties, and then goals scored. Teams that are
  still level share a place.
- In a report, the ball touches a body whenever a stride runs it into one, even if the graze is so
  slight that the push rounds to nothing.
- A tick's touches come before its goal or its stuck ball. So a shot that goes in off a teammate
  isn't *scored*, even if both happen in one tick.
- If an attacker's kick and a defender's hit the ball together, neither came after the other. So a
  goal that follows is the attacker's, though both kicks are *lost*.
- A kickoff doesn't end a run without seeing the ball, or clear the 20 frames before a pass.
- A report treats a shirt's two players as one. So a run without seeing the ball goes on through
  half time, and what a starter saw or heard can make its substitute's pass *seen* or *called*.
