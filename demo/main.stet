// Plays a league of the sample teams and reports on its season. Then it looks at one goal through
// the players' eyes.

import soccer { Frame, Senses, Side, Tournament }

import ./picture
import ./teams

fn main() {
  league = Tournament.play(teams.all(), seed: 1)
  print_results(league)
  print_standings(league)
  Console.print("\nThe season's report\n{league.season_report()}")

  last = league.fixtures.last() else return
  Console.print("\nReplay: {result_line(league, last)}")
  print_first_goal(league.replay(last))
}

fn result_line(league: Tournament, fixture: soccer.Fixture) -> Text {
  home = league.teams[fixture.home].name
  away = league.teams[fixture.away].name
  "{home} {fixture.score.home}-{fixture.score.away} {away}"
}

fn print_results(league: Tournament) {
  for fixture in league.fixtures { Console.print(result_line(league, fixture)) }
}

fn print_standings(league: Tournament) {
  Console.print("\n                 Won Drawn  Lost   For Agnst   Pts")
  for row in league.standings() {
    numbers = [row.won, row.drawn, row.lost, row.goals_for, row.goals_against, row.points()]
    columns = numbers.map(n => "{n}".pad_start(6)).join("")
    Console.print("{row.place}. {league.teams[row.team].name.pad_end(11)}{columns}")
  }
}

// Shows the moment when the last kick before the first goal was decided on.
fn print_first_goal(frames: [Frame]) {
  goal = frames.find_where(frame => frame.ruling is :goal(_)) else {
    Console.print("Nobody scored.")
    return
  }

  kick = frames[..=goal].find_last_where(frame => frame.robots.any(robot => robot.has_kicked))
  frame = frames[if kick is some(tick) { tick - 1 } else { goal - 1 }]
  kicker = frames[frame.tick + 1].robots.find_where(robot => robot.has_kicked)

  seconds = F64(goal - frame.tick) / F64(soccer.ticks_per_second)
  Console.print(
    "Tick {frame.tick}, {seconds} s before the first goal. Dots show the kicker's cone."
  )
  Console.print(picture.draw(frame, kicker))
  for side in Side.all {
    for shirt in 1..=soccer.team_size {
      senses = frame.senses[side.player(shirt)]
      Console.print("{picture.label(side, shirt)} {describe(side, senses)}")
    }
  }
}

fn describe(side: Side, senses: Senses) -> Text {
  var seen = List<Text>(), heard = List<Text>()
  if senses.ball is some(ball) { seen.push("the ball at {ball.distance} cm") }
  if senses.goal is not none { seen.push("the goal") }
  for i in 0..soccer.team_size {
    if senses.teammates[i] is not none { seen.push(picture.label(side, i + 1)) }
    if senses.rivals[i] is not none { seen.push(picture.label(side.other(), i + 1)) }
    if senses.heard[i] is some(byte) { heard.push("{byte} from {picture.label(side, i + 1)}") }
  }

  "sees {listed(seen)}, and hears {listed(heard)}"
}

fn listed(items: [Text]) -> Text {
  if items.is_empty() { "nothing" } else { items.join(", ") }
}
