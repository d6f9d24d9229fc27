# Reports for coaches
A report says who looked up, who called and who passed. `league.report(fixture)` covers one match,
`MatchReport.play(home, away, seed, ticks)` a friendly, and `league.season_report()` a whole league.

## What a report holds
A `MatchReport` has the `score`, and lists of `rows`, `kicks` and `goals`. A `SeasonReport` has just
`rows`, with one for each shirt of each team, in the teams' order. Both print as a table with a line
for each shirt, which is about 120 characters wide. A starter and its substitute share one row, and
count as one player below.

A row has its player's `team`, `shirt` and `counts`. In a match, `rows[kick.player]` is the row of a
kick's player, and the same goes for a goal's player and a pass's receiver.

| Counts | What they are |
|-|-|
| `saw_ball`, `saw_teammate`, `said_byte` | The frames in which it did that, out of all but a match's last |
| `longest_without_ball` | Its longest run of those frames without seeing the ball |
| `missed`, `scored`, `lost`, `passed`, `kept` | Its kicks, by outcome |
| `seen_passes`, `called_passes` | Those of its passes that were seen, and that were called |
| `received_passes`, `goals`, `own_goals` | The passes that it received, its goals and its own goals |

In a season each number is a sum, but for the longest run, which is the longest in any one match.

## Touches
A player touches the ball when its kick hits it, or when the ball bounces or is pushed
off its body, even between frames. A tick's kicks all come at one moment, and its body touches all
at a later one. Where teammates tie, the lowest shirt is taken.

## Kicks
Every firing of a kicker is listed, by tick, then home before away, and then shirt. It's
*missed* if the ball was out of reach. Otherwise the ball is followed from that same moment, until a
teammate touches it, any other kick hits it, or there's a goal, a stuck ball or full time. The
outcome is the first that fits:

1. *scored*: it was followed into the rivals' goal, deflected or not.
2. *lost*: a rival touched it, even in the final moment, or it was followed into the kicker's own
   goal.
3. *passed*: a teammate touched it at least 20 cm from where it was kicked. That's measured between
   the ball's places as those two ticks began.
4. *kept*: anything else.

A pass is *seen* if the passer saw the receiver in any of the 20 frames before the kick's tick. It's
*called* if the passer heard a byte from the receiver in any of them. **Any byte counts as a call,**
since teams make up their own codes.

## Goals
Only touches since the last kickoff count. The scorer is the scoring team's last player
to touch the ball. But if that team hasn't touched it, or a defender's kick has hit it since they
last did, it's an own goal by the last defender to touch it.
