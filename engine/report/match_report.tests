import ../assembler { assemble }
import ../helpers { chasers, chaser, frames_of, seed_of_match_a, statues, team_of }
import ./counts { Counts }
import ./flight { Outcome, Pass }
import ./helpers as report_helpers { numbers }

fn report_a(ticks: Size = standard_ticks) -> MatchReport {
  MatchReport.play(chasers(), statues(), seed_of_match_a(), ticks)
}

fn air_kickers(ticks: Size) -> MatchReport {
  MatchReport.play(team_of("kick = 100\nsay = 0"), statues(), seed: 7, ticks: ticks)
}

test "players who stand still, shout and kick the air" {
  report = air_kickers(ticks: 100)
  expect numbers(report.rows[0]) == "100, 100, 100, 0; 4, 0, 0, 0, 0; 0, 0, 0; 0, 0"
  expect numbers(report.rows[1]) == "0, 0, 100, 100; 4, 0, 0, 0, 0; 0, 0, 0; 0, 0"
  expect report.kicks == [1, 31, 61, 91].flat_map(tick => {
    [0, 1, 2].map(player => Kick { tick, player, outcome: :missed })
  })
}

test "a match of no ticks has nothing to report" {
  report = air_kickers(ticks: 0)
  expect report.rows.map(row => row.counts) == List.filled(6, Counts {})
  expect report.kicks.is_empty() and report.goals.is_empty()
}

test "match A has a row for each player" {
  report = report_a()
  expect report.score == Score { home: 12, away: 7 }
  expect report.rows.map(row => "{row.team} {row.shirt}")
    == ["Chasers 1", "Chasers 2", "Chasers 3", "Statues 1", "Statues 2", "Statues 3"]

  expect numbers(report.rows[0]) == "1823, 1047, 0, 107; 0, 2, 6, 13, 6; 3, 0, 13; 2, 4"
  expect numbers(report.rows[1]) == "1610, 744, 0, 243; 0, 6, 11, 11, 4; 1, 0, 9; 6, 2"
  expect numbers(report.rows[2]) == "1968, 614, 0, 133; 0, 3, 18, 10, 17; 1, 0, 12; 4, 1"
  expect numbers(report.rows[3]) == "772, 3412, 0, 219; 0, 0, 0, 0, 0; 0, 0, 0; 0, 0"
}

// Returns the players who kicked in a tick, and what came of it.
fn MatchReport.kicks_at(self, tick: Int) -> List<(Int, Outcome)> {
  @kicks.filter(kick => kick.tick == tick).map(kick => (Int(kick.player), kick.outcome))
}

fn pass_to_shirt_1(was_seen: Bool = false, was_called: Bool = false) -> Outcome {
  :passed(Pass { receiver: 0, was_seen, was_called })
}

test "match A's kicks have the right outcomes" {
  report = report_a()
  expect report.kicks.size == 107
  expect report.kicks[..4] == [
    Kick { tick: 18, player: 2, outcome: :lost },
    Kick { tick: 59, player: 2, outcome: :scored },
    Kick { tick: 89, player: 2, outcome: :lost },
    Kick { tick: 112, player: 1, outcome: pass_to_shirt_1() },
  ]

  expect report.kicks_at(274) == [(2, :kept)]
  expect report.kicks_at(1028) == [(2, pass_to_shirt_1(was_seen: true))]
  expect report.kicks_at(1533) == [(2, :scored)]  // It goes in off two Statues.
  expect report.kicks_at(358) == [(1, :lost)]
  expect report.kicks_at(1033) == [(0, :kept), (1, :kept)]
}

test "a pass is called by a byte that's heard in the 20 frames before it" {
  (n, was_called) = each((91, false), (92, true), (111, true), (112, false))
  var home = chasers()
  home.programs[0] = assemble("n = n + 1\nif n != {n} goto quiet\nsay = 0\nquiet:\n{chaser}")
  report = MatchReport.play(home, statues(), seed_of_match_a())
  expect report.score == Score { home: 12, away: 7 }
  expect report.kicks_at(112) == [(1, pass_to_shirt_1(was_called: was_called))]
  expect report.rows[0].counts.said_byte == 1
  expect report.rows[1].counts.called_passes == Int(was_called)
}

test "full time ends a kick" {
  expect report_a(ticks: 59).kicks_at(59) == [(2, :kept)]
  expect report_a(ticks: 60).kicks_at(59) == [(2, :scored)]
  expect report_a(ticks: 130).kicks_at(112) == [(1, :kept)]
  expect report_a(ticks: 144).kicks_at(112) == [(1, pass_to_shirt_1())]
}

test "match A's goals have the right scorers" {
  goals = report_a().goals
  expect goals.size == 19
  expect goals.has(Goal { tick: 1564, player: 2, is_own_goal: false })
  expect goals.has(Goal { tick: 367, player: 1, is_own_goal: true })
  expect goals.has(Goal { tick: 1046, player: 2, is_own_goal: false })
}

test "a goal is credited only by touches since the last kickoff" {
  var home = statues(), away = statues()
  home.programs[1] = assemble("n = n + 1\nif n > 40 goto done\n{chaser}")

  // This one waits for the second kickoff, drives past the ball, and pushes it into its own goal.
  away.programs[1] = assemble("""
    n = n + 1
    if n < 260 goto done
    if past == 1 goto push
    drive = 100
    if x < 20 goto done
    turn = -12
    if y > 0 goto done
    past = 1
    push:
    {chaser.replace("kick = has_ball * 100\n", "")}
    """)

  report = MatchReport.play(home, away, seed: 6, ticks: 340)
  expect report.kicks.map(kick => (kick.tick, kick.player)) == [(33, 1)]
  expect report.kicks[0].outcome != :missed
  expect frames_of(home, away, seed: 6, ticks: 340)[251].ruling == :stuck
  expect report.score == Score { home: 1 }
  expect report.goals == [Goal { tick: 335, player: 4, is_own_goal: true }]
}

test "a goal in the last tick is listed" {
  expect report_a(ticks: 59).goals.is_empty()
  expect report_a(ticks: 60).goals == [Goal { tick: 60, player: 2, is_own_goal: false }]
}

test "a match's report prints a line for each player" {
  lines = "{report_a()}".lines().map(line => line.words().list().join(" "))
  expect lines[2] == "Chasers 1 1823 1047 0 107 0 2 6 13 6 3 0 13 2 4"
  expect lines[5] == "Statues 1 772 3412 0 219 0 0 0 0 0 0 0 0 0 0"
  expect lines[7].starts_with("Statues 3 ") and lines[8] == ""
}

test "a report gives each goal's side and each player's kicks, and explains its table" {
  report = MatchReport.play(chasers(), statues(), seed: 1, ticks: 400)
  expect report.goals.map(goal => goal.side()) == [:home, :away, :home]
  expect report.goals[1] == Goal { tick: 314, player: 2, is_own_goal: true }
  expect report.rows.map(row => row.counts.kicks()) == [4, 2, 5, 0, 0, 0]
  expect "{report}".lines().last_items(2) == [
    "Seeing, the radio and the longest search for the ball are in ticks. 20 ticks make a second.",
    "A pass is seen if the kicker had just seen that teammate, and called if it had just heard them.",
  ]
}
