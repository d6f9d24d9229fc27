import ../game { Match, Team }
import ../helpers { chaser, team_of }
import ../program
import ./helpers as lane_helpers { any_program }
import ./mind { Mind }
import ./tables { ball_in, place_in }

fn group_of(teams: [Team]) -> Group { Group.of(teams.filter_map(team => Mind.of(team))) }

// Expects every table to end up as it does in the plain code.
fn compare(home: [Team], away: [Team], seed: Int, ticks: Size) {
  groups = (group_of(home), group_of(away))
  var tile = Tile.new(groups.0, groups.1, (h, a) => seed ^ (32 * h + a))
  tile.play(groups.0, groups.1, ticks)
  for h, home_team in home {
    for a, away_team in away {
      var game = Match.new(home_team, away_team, seed ^ (32 * h + a), ticks)
      expect game.finish() == tile.now.score(h, a)
      expect game.frame.ball == ball_in(a, tile.now.scenes[h].ball, tile.now.tables[h].velocity)
      for p, robot in game.frame.robots {
        expect robot.at == place_in(a, tile.now.scenes[h].robots[p])
      }
    }
  }
}

test "teams that chase the ball play as they do in the plain code" {
  teams = [team_of(chaser), team_of(""), team_of(chaser + "\ndrive = heard2 % 99")]
  compare(teams, teams[1..], seed: 1, ticks: 400)
}

test "each sensor steers a team as it does in the plain code" {
  teams = program.Cell.all[..37].chunks(4).map(cells => {
    team_of(
      chaser + "\nturn = turn / 2\n" + cells.map(cell => "turn = turn + {cell.name}").join("\n")
    )
  })

  compare(teams[..5], teams[5..], seed: 2, ticks: 120)
  compare(teams[5..], teams[..5], seed: 3, ticks: 120)
}

test "any programs play as they do in the plain code" (seed: Int) {
  teams = List
    .filled_by(3, _ => {
      Team { name: "Any", programs: [any_program(12), any_program(20), any_program(6)] }
    })
    .filter(team => Mind.of(team) is not none)

  compare(teams, teams, seed, ticks: 12)
}
