// Every match between a group of home teams and a group of away teams, played side by side.
//
// The tables are kept with a row for each home team, and a lane for each away team. The away teams
// need a row each too, so the scenes are transposed for them, and their moves are transposed back.

import ../pitch { player_count, team_size }
import ../referee { Referee }
import ./group { Group }
import ./plan { slot_count }
import ./rows { Lane, Lanes, Row, lane_count, per_lane, transpose }
import ./shoving { place_in }
import ./snapshot { AllPaths, Snapshot }
import ./tables { Moves, Scene, Tables, kickoff, most_ticks }

// These are Lists because a worker is slow to get new pages of stack. All but the first two are
// scratch space, and the scenes and moves are padded to a square.
pub type Tile {
  pub readonly now: Snapshot,
  referees: List<[Referee; lane_count]>,
  away_scenes: List<Scene> = List.filled(lane_count, Scene {}),
  moves: List<Moves> = List.filled(lane_count, Moves {}),
  replies: List<Moves> = List.filled(lane_count, Moves {}),  // The away teams' moves, by home team.
  rows: List<Row> = List.filled(slot_count, [0; lane_count]),
  masks: List<Lanes> = List.filled(slot_count, 0),
}
  claim @now.is_valid() and @referees.size == @now.tables.size
  claim @away_scenes.size == lane_count
    and @moves.size == lane_count
    and @replies.size == lane_count
  claim @rows.size == slot_count and @masks.size == slot_count

// Returns the matches at their first kickoffs. `seeds` is by the home and away teams' seats.
pub fn Tile.new(home: Group, away: Group, seeds: [[Int; lane_count]]) -> Tile {
  proved require seeds.size == home.size()
  claim result.now.tick == 0 and result.now.is_for(home, away)

  var referees = seeds.map(row => per_lane(k => Referee.new(row[k])))
  var now = Snapshot {
    tick: 0,
    scenes: List.filled(lane_count, Scene {}),
    tables: List.filled(home.size(), Tables {}),
    home: home.squads(:home),
    away: away.squads(:away),
  }

  for row in 0..home.size() {
    invariant now.is_valid() and now.tick == 0
    invariant every later in row..home.size() { now.tables[later] == Tables {} }

    now.tables[row].kick_off_all(
      edit now.scenes[row],
      edit referees[row],
      u32.max_value(),
      after: [kickoff; lane_count],
    )
  }

  Tile { now, referees }
}

// Plays whole matches, and overwrites the snapshots with ones that cut them into equal parts.
pub fn Tile.play_in_parts(
  edit self,
  home: Group,
  away: Group,
  ticks: Size,
  edit snapshots: [Snapshot],
) {
  proved require @now.is_for(home, away), @now.tick == 0, ticks <= most_ticks
  proved require snapshots.size < 100, every snapshot in snapshots { snapshot.is_for(home, away) }
  claim every snapshot in snapshots {
    snapshot.has_size(home.size(), away.size()) and snapshot.tick <= ticks
  }

  claim @now.is_for(home, away) and @now.tick == ticks
  claim never allocates
  claim never frees

  parts = snapshots.size + 1
  for part, edit snapshot in snapshots {
    invariant @now.tick <= ticks and @now.is_for(home, away)
    invariant every earlier in 0..part {
      snapshots[earlier].has_size(home.size(), away.size()) and snapshots[earlier].tick <= ticks
    }

    invariant every later in part..snapshots.size { snapshots[later] == (old snapshots)[later] }

    @play(home, away, until: ticks * (part + 1) / parts)
    snapshot.copy_from(@now)
  }

  @play(home, away, until: ticks)
}

fn Tile.play(edit self, home: Group, away: Group, until: Size) {
  proved require @now.is_for(home, away), until <= most_ticks
  claim @now.is_for(home, away) and @now.tick == max(until, old @now.tick)

  while @now.tick < until {
    decreases until - @now.tick

    _ = @step(home, away)
  }
}

// Plays one tick of every match.
fn Tile.step(edit self, home: Group, away: Group) -> AllPaths {
  proved require @now.is_for(home, away), @now.tick < most_ticks
  claim @now.is_for(home, away) and @now.tick == old @now.tick + 1

  // Both teams go by their own match's table, and it's there that their moves are made.
  claim every h in 0..home.size() {
    every a in 0..away.size() {
      table = (old @now).scenes[h].table(a)
      home.plays(h, :home, table, a, (old @now).home[h], @now.home[h], @moves[h].in_lane(a))
        and away.plays(a, :away, table, h, (old @now).away[a], @now.away[a], @replies[h].in_lane(a))
    }
  }

  claim @now.is_refereed_since(old @now, result)

  claim every Snapshot.step(_, _, hosts, visitors) returned _ {
    hosts == @moves and visitors == @replies
  }

  transpose_scenes(@now.scenes, edit @away_scenes)
  away.consult(:away, @away_scenes, edit @now.away, edit @moves, edit @rows, edit @masks)
  transpose_moves(@moves, edit @replies)
  home.consult(:home, @now.scenes, edit @now.home, edit @moves, edit @rows, edit @masks)
  @now.step(edit @referees, @moves, @replies)
}

simd fn transpose_scenes(from: [Scene], edit to: [Scene]) {
  require from.size == lane_count, to.size == lane_count

  claim every i: Lane, k: Lane { to[i].table(k) == from[k].table(i) }

  for p in 0..player_count {
    invariant every done in 0..p {
      every i: Lane, k: Lane {
        place_in(k, to[i].robots[done]) == place_in(i, from[k].robots[done])
      }
    }

    transpose(i => from[i].robots[p].x, (i, row) => { to[i].robots[p].x = row })
    transpose(i => from[i].robots[p].y, (i, row) => { to[i].robots[p].y = row })
  }

  transpose(i => from[i].ball.x, (i, row) => { to[i].ball.x = row })
  transpose(i => from[i].ball.y, (i, row) => { to[i].ball.y = row })
  transpose(i => from[i].bumps, (i, row) => { to[i].bumps = row })
  transpose(i => from[i].rulings, (i, row) => { to[i].rulings = row })
}

simd fn transpose_moves(from: [Moves], edit to: [Moves]) {
  require from.size == lane_count, to.size == lane_count

  claim every i: Lane, k: Lane { to[i].in_lane(k) == from[k].in_lane(i) }

  for p in 0..team_size {
    transpose(i => from[i].travels[p].x, (i, row) => { to[i].travels[p].x = row })
    transpose(i => from[i].travels[p].y, (i, row) => { to[i].travels[p].y = row })
  }

  transpose(i => from[i].kicks.x, (i, row) => { to[i].kicks.x = row })
  transpose(i => from[i].kicks.y, (i, row) => { to[i].kicks.y = row })
}
