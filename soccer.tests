test "a team that's entered as bytes beats one that stands still" {
  source =
    "look = ball_bearing\nturn = ball_bearing\ndrive = ball_seen * 100\nkick = has_ball * 100"
  runner = Program.from_bytes(assemble(source).bytes())
  teams: List<Team> = [
    Team { name: "Statues", programs: [Program.empty(); team_size] },
    Team { name: "Runners", programs: [runner; team_size] },
  ]

  league = Tournament.play(teams)
  expect league.standings().map(row => league.teams[row.team].name) == ["Runners", "Statues"]
}
