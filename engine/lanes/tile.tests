import ../game { Match }
import ../helpers { chatty_chaser, team_of }
import ../lineup { Team }
import ../program
import ../replay { record_in_parts }
import ../robot { Robot }
import ./helpers as lane_helpers { any_program }
import ./mind { Mind }

fn group_of(teams: [Team]) -> Group {
  minds = teams.filter_map(team => Mind.of(team))
  Group.of(minds.map(mind => mind)) else panic("every mind can be planned")
}

// Expects the plain code's scores, and its frames when a match is replayed from the snapshots.
fn compare(home: [Team], away: [Team], seed: Int, ticks: Size) {
  groups = (group_of(home), group_of(away))
  seeds = List.filled_by(home.size, h => per_lane(a => seed ^ (32 * h + a)))
  var tile = Tile.new(groups.0, groups.1, seeds)
  var snapshots = List.filled(2, tile.now)
  tile.play_in_parts(groups.0, groups.1, ticks, edit snapshots)
  snapshots.push(tile.now)
  for h, home_team in home {
    for a, away_team in away {
      match_seed = seed ^ (32 * h + a)
      checkpoints = snapshots.map(at => at.checkpoint(h, a, match_seed))
      var game = Match.new(home_team, away_team, match_seed, ticks)
      expect record_in_parts(game, checkpoints) == game.record()
      expect game.frame.score == tile.now.tables[h].score(a)
      expect game.frame.ball == checkpoints[2].ball
      for p, robot in game.frame.robots {
        expect Robot { ..robot, has_kicked: false } == checkpoints[2].robots[p]
      }
    }
  }
}

test "teams that chase the ball play as they do in the plain code" {
  teams = [team_of(chatty_chaser), team_of(""), team_of(chatty_chaser + "\ndrive = heard2 % 99")]
  compare(teams, teams[1..], seed: 1, ticks: 400)
}

test "each sensor steers a team as it does in the plain code" {
  teams = program.Cell.all[..37].chunks(4).map(cells => {
    team_of(
      chatty_chaser
        + "\nturn = turn / 2\n"
        + cells.map(cell => "turn = turn + {cell.name}").join("\n")
    )
  })

  compare(teams[..5], teams[5..], seed: 2, ticks: 120)
  compare(teams[5..], teams[..5], seed: 3, ticks: 120)
}

test "any programs play as they do in the plain code" (seed: Int) {
  teams = List
    .filled_by(3, _ => {
      Team { name: "Any", programs: [any_program(12), any_program(20), any_program(6)] }
    })
    .filter(team => Mind.of(team) is not none)

  compare(teams, teams, seed, ticks: 12)
}

test "a match can have fewer ticks than parts" {
  teams = [team_of(chatty_chaser)]
  compare(teams, teams, seed: 4, ticks: each(0, 1, 2))
}
