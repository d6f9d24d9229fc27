// The state of a tile's matches between two ticks, and the way from there back to the plain code.

import ../game { Checkpoint }
import ../geometry { Vector }
import ../path { Path }
import ../pitch { Side, per_player, player_count, shirt_of, side_of, team_size }
import ../program { variable_count }
import ../referee { Referee }
import ../robot { Robot }
import ./group { Group }
import ./rolling { has_room }
import ./rows { Lane, lane_count }
import ./shoving { place_in }
import ./squad { Member, Squad }
import ./tables { Moves, Scene, Tables, ball_in, is_row_refereed, most_ticks, rulings }

// The referee has ruled on `tick`, and the players haven't yet thought about it. The scenes and the
// tables have a row for each home team.
pub data Snapshot {
  tick: Size,
  scenes: List<Scene>,
  tables: List<Tables>,
  home: List<Squad>,
  away: List<Squad>,
}

pub spec fn Snapshot.is_valid(self) -> Bool {
  @scenes.size == lane_count
    and @home.size == @tables.size
    and @tables.size <= lane_count
    and (every scene in @scenes { has_room(scene.ball) })
    and every tables in @tables { tables.counts_fit(@tick) }
}

pub type AllPaths = ProofOnly<List<[Path; lane_count]>>

// Says that every match has kept the rule for goals in a tick, in which the balls took these paths.
pub spec fn Snapshot.is_refereed_since(
  self,
  before: Snapshot,
  paths: [[Path; lane_count]],
) -> Bool {
  @tables.size == before.tables.size == paths.size
    and paths.size <= min(@scenes.size, before.scenes.size)
    and every row in 0..paths.size {
      is_row_refereed(
        before.scenes[row],
        before.tables[row],
        paths[row],
        @scenes[row],
        @tables[row],
      )
    }
}

// Moves everything on the tables through one tick. Both teams' moves are by home team.
pub fn Snapshot.step(
  edit self,
  edit referees: [[Referee; lane_count]],
  home: [Moves],
  away: [Moves],
) -> AllPaths {
  proved require @is_valid(), @tick < most_ticks
  proved require referees.size == @tables.size, home.size == lane_count, away.size == lane_count
  claim @is_valid() and @tick == old @tick + 1
  claim @is_refereed_since(old self, result)

  // Each row of tables gets its own moves.
  claim before Tables.step(tables, scene, _, hosts, visitors, _) {
    any row in 0..(old @tables).size {
      tables == (old @tables)[row]
        and scene == (old @scenes)[row]
        and hosts == home[row]
        and visitors == away[row]
    }
  }

  spec var paths: List<[Path; lane_count]> = []
  for row in 0..@tables.size {
    rolled = @tables[row].step(
      edit @scenes[row],
      edit referees[row],
      home[row],
      away[row],
      proof_only(@tick),
    )
    spec paths = paths + [rolled]
  }

  @tick += 1
  proof_only(paths)
}

// Returns the match between the teams in two seats.
pub fn Snapshot.checkpoint(self, home: Lane, away: Lane, seed: Int) -> Checkpoint {
  proved require @is_valid(), home < @home.size, away < @away.size

  scene = @scenes[home]
  tables = @tables[home]
  robots = per_player(player => {
    member = shirt_of(player) - 1
    (body, k) = if side_of(player) == :home {
      (@home[home][member].body, away)
    } else {
      (@away[away][member].body, home)
    }

    Robot {
      at: place_in(away, scene.robots[player]),
      heading: u8.wrap(body.heading[k]),
      camera: u8.wrap(body.camera[k]),
      speed: body.speed[k],
      recharge: body.recharge[k],
      is_bumping: ((scene.bumps[away] >> player) & 1) != 0,
    }
  })

  mark = Vector { x: tables.mark.x[away], y: tables.mark.y[away] }
  var checkpoint = Checkpoint {
    tick: @tick,
    score: tables.score(away),
    ruling: rulings[scene.rulings[away]],
    ball: ball_in(away, scene.ball, tables.velocity),
    robots,
    referee: Referee.resume(seed, tables.kickoffs[away], mark, tables.idle_ticks[away]),
    calls: [none; player_count],
    memories: [[0; variable_count]; player_count],
  }

  recall(edit checkpoint, :home, @home[home], k: away)
  recall(edit checkpoint, :away, @away[away], k: home)
  checkpoint
}

// Fills in one team's calls and variables.
fn recall(edit checkpoint: Checkpoint, side: Side, squad: Squad, k: Lane) {
  for member, mate in squad {
    player = side.player(member + 1)
    checkpoint.calls[player] = u8.of(mate.call[k])
    for i, variable in mate.variables { checkpoint.memories[player][variable] = mate.kept[i][k] }
  }
}

// Says that a snapshot is of the matches between two groups.
pub spec fn Snapshot.is_for(self, home: Group, away: Group) -> Bool {
  @is_valid() and home.fits(@home) and away.fits(@away)
}

pub spec fn Snapshot.has_size(self, hosts: Int, visitors: Int) -> Bool {
  @is_valid() and @home.size == hosts and @away.size == visitors
}

spec fn are_alike(a: [Squad], b: [Squad]) -> Bool {
  a.size == b.size and every seat in 0..a.size {
    every member: Member { a[seat][member].kept.size == b[seat][member].kept.size }
  }
}

pub fn Snapshot.copy_from(edit self, other: Snapshot) {
  proved require @is_valid(),
    other.is_valid(),
    are_alike(@home, other.home),
    are_alike(@away, other.away)
  claim @is_valid()
    and @tick == other.tick
    and @tables == other.tables
    and @away.size == other.away.size

  @tick = other.tick
  @scenes.copy_from(other.scenes)
  @tables.copy_from(other.tables)
  copy_squads(edit @home, other.home)
  copy_squads(edit @away, other.away)
}

fn copy_squads(edit to: [Squad], from: [Squad]) {
  proved require are_alike(to, from)

  for seat in 0..to.size {
    invariant are_alike(to, from)

    for member in 0..team_size {
      invariant are_alike(to, from)

      to[seat][member].copy_from(from[seat][member])
    }
  }
}
