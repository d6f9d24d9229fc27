import ../helpers { chatty_chaser, team_of, with_substitute }
import ./helpers as lane_helpers { tangle }

fn played(teams: [Team], ticks: Size) -> League {
  League.play(teams, ticks, List.filled(teams.size, List.filled(teams.size, 0)))
}

test "only small leagues and tangled teams are left to the plain code" {
  teams = List.filled(5, team_of(chatty_chaser)) + [team_of(tangle)]
  league = played(teams, 50)
  expect league.score(0, 4) is not none and league.checkpoints(0, 4, 0).size == 3
  expect league.score(0, 5) is none and league.score(5, 0) is none

  expect played(teams, 49).score(0, 1) is none
  expect played(teams[..4], 3600).score(0, 1) is none
}

test "every team has one seat, and no group is too large" {
  count = each(5, 64, 65, 97)
  divisions = divisions_of(List.filled(count, team_of(""))) else panic("they can be planned")
  rosters = divisions.map(division => division.roster.map(team => Int(team)))
  expect rosters.flatten().sorted() == List.filled_by(count, team => team)
  expect divisions.map(division => Int(division.group.size()))
    == rosters.map(roster => Int(roster.size))
}

test "a league can have nothing but tangled teams" {
  expect played(List.filled(5, team_of(tangle)), 60).score(0, 1) is none
}

test "a team with any substitute is left to the plain code, and the others aren't" {
  teams = List.filled(5, team_of(chatty_chaser))
    + [with_substitute(team_of(chatty_chaser), each(1, 2, 3), "")]
  league = played(teams, 50)
  expect league.score(0, 4) is not none
  expect league.score(0, 5) is none and league.score(5, 0) is none
}
