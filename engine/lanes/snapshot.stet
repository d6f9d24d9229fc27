// The state of a tile's matches between two ticks, and the way from there back to the plain code.

import ../game { Checkpoint, Score }
import ../geometry { Vector }
import ../pitch { Side, per_player, player_count, shirt_of, side_of }
import ../program { Cell, first_variable, variable_count }
import ../referee { Referee }
import ../robot { Robot }
import ./group { Layout, Squads }
import ./rows { Lane }
import ./tables { Scene, Tables, ball_in, place_in, rulings }

// The referee has ruled on `tick`, and the players haven't yet thought about it. The scenes and the
// tables have a row for each home team.
pub data Snapshot {
  tick: Size,
  scenes: List<Scene>,
  tables: List<Tables>,
  home: Squads,
  away: Squads,
}

pub fn Snapshot.score(self, home: Lane, away: Lane) -> Score {
  Score { home: @tables[home].home_goals[away], away: @tables[home].away_goals[away] }
}

// Returns the match between the teams in two seats.
pub fn Snapshot.checkpoint(
  self,
  home: Lane,
  away: Lane,
  home_layout: Layout,
  away_layout: Layout,
  seed: Int,
) -> Checkpoint {
  scene = @scenes[home]
  tables = @tables[home]
  robots = per_player(player => {
    member = shirt_of(player) - 1
    (body, k) = if side_of(player) == :home {
      (@home.bodies[home][member], away)
    } else {
      (@away.bodies[away][member], home)
    }

    Robot {
      at: place_in(away, scene.robots[player]),
      heading: u8.wrap(body.heading[k]),
      camera: u8.wrap(body.camera[k]),
      speed: body.speed[k],
      recharge: body.recharge[k],
      is_bumping: ((scene.bumps[away] >> player) & 1) != 0,
    }
  })

  last_progress = Vector { x: tables.last_progress.x[away], y: tables.last_progress.y[away] }
  var checkpoint = Checkpoint {
    tick: @tick,
    score: @score(home, away),
    ruling: rulings[scene.rulings[away]],
    ball: ball_in(away, scene.ball, tables.velocity),
    robots,
    referee: Referee.resume(seed, tables.kickoffs[away], last_progress, tables.idle_ticks[away]),
    calls: [none; player_count],
    memories: [[0; variable_count]; player_count],
  }

  recall(edit checkpoint, :home, @home, home_layout, seat: home, k: away)
  recall(edit checkpoint, :away, @away, away_layout, seat: away, k: home)
  checkpoint
}

// Fills in one team's calls and variables.
fn recall(
  edit checkpoint: Checkpoint,
  side: Side,
  squads: Squads,
  layout: Layout,
  seat: Lane,
  k: Lane,
) {
  for i, (owner, address) in layout {
    if owner != seat { continue }

    player = side.player(address.member + 1)
    value = squads.kept[i][k]
    if address.cell == Int(Cell.say) {
      checkpoint.calls[player] = u8.of(value)
    } else {
      checkpoint.memories[player][address.cell - first_variable] = value
    }
  }
}
