import ../helpers { chaser, team_of }
import ./helpers as lane_helpers { tangle }

test "only small leagues and tangled teams are left to the plain code" {
  teams = List.filled(5, team_of(chaser)) + [team_of(tangle)]
  league = League.play(teams, 50, (_, _) => 0)
  expect league.score(0, 4) is not none and league.checkpoints(0, 4, 0).size == 3
  expect league.score(0, 5) is none and league.score(5, 0) is none

  expect League.play(teams, 49, (_, _) => 0).score(0, 1) is none
  expect League.play(teams[..4], 3600, (_, _) => 0).score(0, 1) is none
}

test "every team has one seat, and no group is too large" {
  count = each(5, 64, 65, 97)
  (rosters, groups) = form_groups(List.filled(count, team_of(""))) else panic("they can be planned")
  expect rosters.flatten().sorted() == List.filled_by(count, team => team)
  expect groups.map(group => Int(group.size())) == rosters.map(roster => Int(roster.size))
}

test "a league can have nothing but tangled teams" {
  expect League.play(List.filled(5, team_of(tangle)), 60, (_, _) => 0).score(0, 1) is none
}
