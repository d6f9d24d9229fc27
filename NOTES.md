# Notes

## Open questions
- The spec gives no sizes. I chose three a side, a 45° cone, a kicker that recharges in 1.5 s and
  programs of up to 256 instructions. Are those right for the children who will play?
- It doesn't list the sensors. Besides its camera, a player can read its own place and heading,
  since a call of one byte is little use without a shared map. It isn't told the score or the time.
- Should a tournament store every frame? That would be megabytes for each match, so it keeps the
  programs and the seeds, and plays a match again when its replay is asked for.

## Rules that must always hold
1. A player learns nothing beyond its own sensors and its team's messages.
2. A player sees just what's inside its camera's cone, and not behind another player.
3. A byte reaches the sender's teammates exactly one tick later, and never reaches the other team.
4. A goal counts when the whole ball crosses the line between the posts, even between ticks, and at
   no other time.
5. Nobody kicks again until their kicker has recharged.
6. No program can crash or hang a match, and nothing is allocated during play.
7. The contest is fair: neither end of the table is better, and a replay shows the very match that
   was scored.
