// Deals a league's teams into groups, and plays each pair of groups as a tile, on all cores.

import parallel

import ../game { Checkpoint, Score, Team }
import ./group { Group }
import ./mind { Mind }
import ./rows { Lane, lane_count, per_lane }
import ./snapshot { Snapshot }
import ./tables { most_ticks }
import ./tile { Tile }

// A smaller or shorter league is quicker in the plain code.
const fewest_teams = 5
const fewest_team_ticks = 300  // The number of teams, times the length of a match.

data Seat { group: Size, lane: Lane }

// A replay is recorded in this many parts at once. Each part after the first needs a snapshot,
// which takes about 160 bytes a match.
const replay_parts = 4

// The matches between the teams that have seats. `tiles` is by home group, and then by away group.
pub type League { seats: List<Seat?>, group_count: Size = 0, tiles: List<Played> = [] }

League is Equal

type Played { scores: Scores, snapshots: List<Snapshot> }
  claim every snapshot in @snapshots { snapshot.is_valid() }

Played is Equal

type Scores = List<[Score; lane_count]>

pub fn League.none_of(team_count: Size) -> League {
  League { seats: List.filled(team_count, none) }
}

// `seed_of` is given the positions of the home team and of a different away team.
pub fn League.play(teams: [Team], ticks: Size, seed_of: pure fn(Int, Int) -> Int) -> League {
  var league = League.none_of(teams.size)
  if teams.size < fewest_teams or ticks > most_ticks { return league }
  if ticks < fewest_team_ticks / teams.size { return league }

  (rosters, groups) = form_groups(teams) else return league
  for group, roster in rosters {
    for lane, team in roster { league.seats[team] = Seat { group, lane } }
  }

  league.group_count = groups.size
  league.tiles = parallel.filled_by(groups.size * groups.size, index => {
    (home, away) = (index / groups.size, index % groups.size)

    // A lane that has no fixture plays anyway, since that costs nothing.
    var tile = Tile.new(groups[home], groups[away], (row, lane) => {
      match rosters[away].get(lane) {
        some(visitor) if visitor != rosters[home][row] => seed_of(rosters[home][row], visitor)
        else => 0
      }
    })

    var snapshots = List.filled(replay_parts - 1, tile.now)
    tile.play_in_parts(groups[home], groups[away], ticks, edit snapshots)
    scores = List.filled_by(groups[home].size(), row => per_lane(lane => tile.now.score(row, lane)))
    Played { scores, snapshots }
  })

  league
}

// Returns the positions of each group's teams, and the groups. Every tile takes about as long, and
// there are at least four for the cores to share.
fn form_groups(teams: [Team]) -> (List<List<Int>>, List<Group>)? {
  minds = parallel.map(teams, team => Mind.of(team))
  var entrants = List<(Int, Int)>()
  for team, mind in minds {
    if mind is some(known) { entrants.push((known.formula.nodes.size, team)) }
  }

  // Each group in turn gets the costliest team that's left, and the turns go back and forth.
  count = max(2, entrants.size.ceil_div(lane_count))
  var rosters = List.filled(count, List<Int>())
  for rank, (_, team) in entrants.sorted().reversed() {
    turn = rank % (2 * count)
    rosters[min(turn, 2 * count - 1 - turn)].push(team)
  }

  planned = parallel.map(rosters, roster => Group.of(roster.filter_map(team => minds[team])))
  var groups = List<Group>()
  for group in take planned { groups.push(try group) }
  (rosters, groups)
}

// Returns none if the match was left to the plain code.
pub fn League.score(self, home: Size, away: Size) -> Score? {
  host = try @seats[home]
  visitor = try @seats[away]
  @tile_of(host, visitor).scores[host.lane][visitor.lane]
}

// `seed` is the one that the match was played with. A match that wasn't played here has none.
pub fn League.checkpoints(self, home: Size, away: Size, seed: Int) -> List<Checkpoint> {
  host = @seats[home] else return []
  visitor = @seats[away] else return []
  @tile_of(host, visitor).snapshots
    .map(snapshot => { snapshot.checkpoint(host.lane, visitor.lane, seed) })
}

fn League.tile_of(self, host: Seat, visitor: Seat) -> read Played {
  @tiles[host.group * @group_count + visitor.group]
}
