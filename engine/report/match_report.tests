import ../helpers { chasers, seed_of_match_a, statues, team_of }
import ./counts { Counts }

fn report_a(ticks: Size = standard_ticks) -> MatchReport {
  MatchReport.play(chasers(), statues(), seed_of_match_a(), ticks)
}

fn air_kickers(ticks: Size) -> MatchReport {
  MatchReport.play(team_of("kick = 100\nsay = 0"), statues(), seed: 7, ticks: ticks)
}

// Writes a row's numbers as the ticket for reports does.
fn numbers(row: Row) -> Text {
  c = row.counts
  "{c.saw_ball}, {c.saw_teammate}, {c.said_byte}, {c.longest_without_ball}"
}

test "players who stand still and shout have every frame but the last counted" {
  report = air_kickers(ticks: 100)
  expect numbers(report.rows[0]) == "100, 100, 100, 0"
  expect numbers(report.rows[1]) == "0, 0, 100, 100"
}

test "a match of no ticks has nothing to report" {
  report = air_kickers(ticks: 0)
  expect report.rows.map(row => row.counts) == List.filled(6, Counts {})
}

test "match A has a row for each player" {
  report = report_a()
  expect report.score == Score { home: 10, away: 4 }
  expect report.rows.map(row => "{row.team} {row.shirt}")
    == ["Chasers 1", "Chasers 2", "Chasers 3", "Statues 1", "Statues 2", "Statues 3"]

  expect numbers(report.rows[0]) == "1794, 1021, 0, 107"
  expect numbers(report.rows[1]) == "1859, 647, 0, 148"
  expect numbers(report.rows[2]) == "1868, 647, 0, 127"
  expect numbers(report.rows[3]) == "787, 3386, 0, 208"
}
