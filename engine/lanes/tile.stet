// Every match between a group of home teams and a group of away teams, played side by side.
//
// The tables are kept with a row for each home team, and a lane for each away team. The away teams
// need a row each too, so the scenes are transposed for them, and their moves are transposed back.

import ../game { Score }
import ../pitch { Side, player_count, team_size }
import ../referee { Referee }
import ./group { Group, Squads }
import ./plan { Workspace, slot_count }
import ./rows { Lane, lane_count, per_lane, transpose }
import ./tables { Moves, Scene, Tables }

pub type Tile {
  row_count: Int where 0 <= it <= lane_count,
  scenes: [Scene; lane_count],
  tables: [Tables; lane_count],
  referees: [[Referee; lane_count]; lane_count],
  home: Squads,
  away: Squads,
}

// Returns the matches at their first kickoffs. `seed_of` is given the home and away teams' seats.
pub fn Tile.new(home: Group, away: Group, seed_of: fn(Lane, Lane) -> Int) -> Tile {
  var tile = Tile {
    row_count: home.size,
    scenes: [Scene {}; lane_count],
    tables: [Tables {}; lane_count],
    referees: [[Referee.new(0); lane_count]; lane_count],
    home: home.squads(:home),
    away: away.squads(:away),
  }

  for row in 0..tile.row_count {
    for k in 0..lane_count {
      edit referee = tile.referees[row][k]
      referee = Referee.new(seed_of(row, k))
      tile.tables[row].kick_off(edit tile.scenes[row], k, edit referee, after: :kickoff)
    }
  }

  tile
}

// The groups are the ones that the tile was made for.
pub fn Tile.play(edit self, home: Group, away: Group, ticks: Size) {
  claim never allocates
  claim never frees

  var rows: Workspace = [[0; lane_count]; slot_count], away_scenes = [Scene {}; lane_count]
  var home_moves = [Moves {}; lane_count], away_moves = copy home_moves, replies = copy home_moves
  for _ in 0..ticks {
    transpose_scenes(@scenes, edit away_scenes)
    away.consult(:away, away_scenes, edit @away, edit away_moves, edit rows)
    transpose_moves(away_moves, edit replies)
    home.consult(:home, @scenes, edit @home, edit home_moves, edit rows)
    for row in 0..@row_count {
      @tables[row].step(edit @scenes[row], edit @referees[row], home_moves[row], replies[row])
    }
  }
}

pub fn Tile.score(self, home: Lane, away: Lane) -> Score {
  Score { home: @tables[home].home_goals[away], away: @tables[home].away_goals[away] }
}

simd fn transpose_scenes(from: [Scene; lane_count], edit to: [Scene; lane_count]) {
  for p in 0..player_count {
    transpose(i => from[i].robots[p].x, (i, row) => { to[i].robots[p].x = row })
    transpose(i => from[i].robots[p].y, (i, row) => { to[i].robots[p].y = row })
  }

  transpose(i => from[i].ball.x, (i, row) => { to[i].ball.x = row })
  transpose(i => from[i].ball.y, (i, row) => { to[i].ball.y = row })
  transpose(i => from[i].bumps, (i, row) => { to[i].bumps = row })
  transpose(i => from[i].rulings, (i, row) => { to[i].rulings = row })
}

simd fn transpose_moves(from: [Moves; lane_count], edit to: [Moves; lane_count]) {
  for p in 0..team_size {
    transpose(i => from[i].strides[p].x, (i, row) => { to[i].strides[p].x = row })
    transpose(i => from[i].strides[p].y, (i, row) => { to[i].strides[p].y = row })
  }

  transpose(i => from[i].kicks.x, (i, row) => { to[i].kicks.x = row })
  transpose(i => from[i].kicks.y, (i, row) => { to[i].kicks.y = row })
}
