// Every match between a group of home teams and a group of away teams, played side by side.
//
// The tables are kept with a row for each home team, and a lane for each away team. The away teams
// need a row each too, so the scenes are transposed for them, and their moves are transposed back.

import ../pitch { player_count, team_size }
import ../referee { Referee }
import ./group { Group }
import ./plan { slot_count }
import ./rows { Lane, Lanes, Row, lane_count, per_lane, transpose }
import ./snapshot { Snapshot }
import ./tables { Moves, Scene, Tables }

// These are Lists because a worker is slow to get new pages of stack. All but the first two are
// scratch space, and the scenes and moves are padded to a square.
pub type Tile {
  pub readonly now: Snapshot,
  referees: List<[Referee; lane_count]>,
  away_scenes: List<Scene> = List.filled(lane_count, Scene {}),
  moves: List<Moves> = List.filled(lane_count, Moves {}),
  replies: List<Moves> = List.filled(lane_count, Moves {}),  // The away teams' moves, by home team.
  rows: List<Row> = List.filled(slot_count, [0; lane_count]),
  masks: List<Lanes> = List.filled(slot_count, 0),
}

// Returns the matches at their first kickoffs. `seed_of` is given the home and away teams' seats.
pub fn Tile.new(home: Group, away: Group, seed_of: fn(Lane, Lane) -> Int) -> Tile {
  var referees = List.filled_by(home.size, row => per_lane(k => Referee.new(seed_of(row, k))))
  var now = Snapshot {
    tick: 0,
    scenes: List.filled(lane_count, Scene {}),
    tables: List.filled(home.size, Tables {}),
    home: home.squads(:home),
    away: away.squads(:away),
  }

  for row, edit tables in now.tables {
    for k in 0..lane_count {
      tables.kick_off(edit now.scenes[row], k, edit referees[row][k], after: :kickoff)
    }
  }

  Tile { now, referees }
}

// Plays whole matches, and overwrites the snapshots with ones that cut them into equal parts.
pub fn Tile.play_in_parts(
  edit self,
  home: Group,
  away: Group,
  ticks: Size,
  edit snapshots: [Snapshot],
) {
  claim never allocates
  claim never frees

  parts = snapshots.size + 1
  for part, edit snapshot in snapshots {
    @play(home, away, ticks * (part + 1) / parts - @now.tick)
    snapshot.tick = @now.tick
    snapshot.scenes.copy_from(@now.scenes)
    snapshot.tables.copy_from(@now.tables)
    snapshot.home.copy_from(@now.home)
    snapshot.away.copy_from(@now.away)
  }

  @play(home, away, ticks - @now.tick)
}

// The groups are the ones that the tile was made for.
fn Tile.play(edit self, home: Group, away: Group, ticks: Size) {
  for _ in 0..ticks {
    @now.tick += 1
    transpose_scenes(@now.scenes, edit @away_scenes)
    away.consult(:away, @away_scenes, edit @now.away, edit @moves, edit @rows, edit @masks)
    transpose_moves(@moves, edit @replies)
    home.consult(:home, @now.scenes, edit @now.home, edit @moves, edit @rows, edit @masks)
    for row, edit tables in @now.tables {
      tables.step(edit @now.scenes[row], edit @referees[row], @moves[row], @replies[row])
    }
  }
}

simd fn transpose_scenes(from: [Scene], edit to: [Scene]) {
  require from.size == lane_count, to.size == lane_count

  for p in 0..player_count {
    transpose(i => from[i].robots[p].x, (i, row) => { to[i].robots[p].x = row })
    transpose(i => from[i].robots[p].y, (i, row) => { to[i].robots[p].y = row })
  }

  transpose(i => from[i].ball.x, (i, row) => { to[i].ball.x = row })
  transpose(i => from[i].ball.y, (i, row) => { to[i].ball.y = row })
  transpose(i => from[i].bumps, (i, row) => { to[i].bumps = row })
  transpose(i => from[i].rulings, (i, row) => { to[i].rulings = row })
}

simd fn transpose_moves(from: [Moves], edit to: [Moves]) {
  require from.size == lane_count, to.size == lane_count

  for p in 0..team_size {
    transpose(i => from[i].strides[p].x, (i, row) => { to[i].strides[p].x = row })
    transpose(i => from[i].strides[p].y, (i, row) => { to[i].strides[p].y = row })
  }

  transpose(i => from[i].kicks.x, (i, row) => { to[i].kicks.x = row })
  transpose(i => from[i].kicks.y, (i, row) => { to[i].kicks.y = row })
}
