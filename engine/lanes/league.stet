// Deals a league's teams into groups, and plays each pair of groups as a tile, on all cores.
// README.md in this folder says how the vector code fits together.

import parallel

import ../game { Checkpoint }
import ../lineup { Team }
import ../table { Score }
import ./group { Group }
import ./mind { Mind }
import ./rows { Lane, lane_count, per_lane }
import ./snapshot { Snapshot }
import ./tables { most_ticks }
import ./tile { Tile }

// A smaller or shorter league is quicker in the plain code.
const fewest_teams = 5
const fewest_team_ticks = 300  // The number of teams, times the length of a match.

data Seat { group: Size, lane: Lane }

// A replay is recorded in this many parts at once. Each part after the first needs a snapshot,
// which takes about 180 bytes a match.
const replay_parts = 4

// The matches between the teams that have seats. `sizes` is by group. `tiles` is by home group, and
// then by away group.
pub type League { seats: List<Seat?>, sizes: List<Size> = [], tiles: List<Played> = [] }
  claim are_seats(@seats, @sizes) and @tiles.size == @sizes.size * @sizes.size
  claim every i in 0..@tiles.size {
    @tiles[i].has_size(@sizes[i / @sizes.size], @sizes[i % @sizes.size])
  }

League is Equal

data Played { scores: List<[Score; lane_count]>, snapshots: List<Snapshot> }

spec fn are_seats(seats: [Seat?], sizes: [Size]) -> Bool {
  every seat in seats {
    if seat is some(taken) { taken.group < sizes.size and taken.lane < sizes[taken.group] }
  }
}

spec fn Played.has_size(self, hosts: Int, visitors: Int) -> Bool {
  opaque

  @scores.size == hosts and every snapshot in @snapshots { snapshot.has_size(hosts, visitors) }
}

pub fn League.team_count(self) -> Size { @seats.size }

// Says that a team's matches aren't played here.
pub spec fn League.leaves_out(self, team: Int) -> Bool {
  0 <= team < @seats.size and @seats[team] is none
}

pub fn League.none_of(team_count: Size) -> League {
  claim result.team_count() == team_count

  League { seats: List.filled(team_count, none) }
}

// Each match's seed, by home team and then by away team.
pub type Seeds = [List<Int>]

pub spec fn is_square(seeds: Seeds, size: Int) -> Bool {
  seeds.size == size and every row in seeds { row.size == size }
}

pub fn League.play(teams: [Team], ticks: Size, seeds: Seeds) -> League {
  proved require is_square(seeds, teams.size), teams.size <= 1 << 30
  claim result.team_count() == teams.size
  claim every i in 0..teams.size {
    if teams[i].has_substitutes() { result.leaves_out(i) }
  }

  if teams.size < fewest_teams or ticks > most_ticks or ticks < fewest_team_ticks / teams.size {
    return League.none_of(teams.size)
  }

  divisions = divisions_of(teams) else return League.none_of(teams.size)
  count = divisions.size
  played = parallel.filled_by(
    count * count,
    index => play_tile(divisions[index / count], divisions[index % count], ticks, seeds),
  )
  sizes = divisions.map(division => Size(division.roster.size))
  League { seats: seats_of(divisions, teams.size), sizes, tiles: played }
}

// A group, and the position of the team in each of its seats.
type Division { roster: List<Size>, group: Group }
  claim @roster.size == @group.size()

spec fn Division.is_from(self, team_count: Int) -> Bool {
  every team in @roster { team < team_count }
}

spec fn Division.has_no_substitutes(self, teams: [Team]) -> Bool {
  every team in @roster { can_be_seated(team, teams) }
}

spec fn can_be_seated(team: Size, teams: [Team]) -> Bool {
  team < teams.size and not teams[team].has_substitutes()
}

fn play_tile(home: Division, away: Division, ticks: Size, seeds: Seeds) -> Played {
  proved require is_square(seeds, seeds.size),
    home.is_from(seeds.size),
    away.is_from(seeds.size),
    ticks <= most_ticks
  claim result.has_size(home.roster.size, away.roster.size)
  claim terminates

  // A lane that has no fixture plays anyway, since that costs nothing.
  var by_seat = List.filled(home.roster.size, [0; lane_count])
  for row, host in home.roster {
    for k, visitor in away.roster { by_seat[row][k] = seeds[host][visitor] }
  }

  var tile = Tile.new(home.group, away.group, by_seat)
  var snapshots = List.filled(replay_parts - 1, tile.now)
  tile.play_in_parts(home.group, away.group, ticks, edit snapshots)
  scores = tile.now.tables.map(tables => per_lane(k => tables.score(k)))
  Played { scores, snapshots }
}

fn seats_of(divisions: [Division], team_count: Size) -> List<Seat?> {
  proved require every division in divisions { division.is_from(team_count) }
  spec sizes = divisions.map(division => Size(division.roster.size))
  claim result.size == team_count and are_seats(result, sizes)
  claim every team in 0..team_count {
    result[team] is none or any division in divisions { division.roster.has(team) }
  }

  var seats = List<Seat?>.filled(team_count, none)
  for group, division in divisions {
    for lane, team in division.roster { seats[team] = Seat { group, lane } }
  }

  seats
}

data Entrant { team: Size, mind: Mind }

// Every tile takes about as long, and there are at least four for the cores to share.
fn divisions_of(teams: [Team]) -> List<Division>? {
  claim if result is some(divisions) {
    divisions.size <= teams.size + 2 and every division in divisions {
      division.is_from(teams.size) and division.has_no_substitutes(teams)
    }
  }

  minds = parallel.map(teams, team => Mind.of(team))
  var entrants = List<Entrant>()
  for team, mind in take minds {
    invariant entrants.size <= team
      and every entrant in entrants { can_be_seated(entrant.team, teams) }

    if take mind is some(known) { entrants.push(Entrant { team, mind: known }) }
  }

  entrants.sort_by(entrant => (-entrant.mind.formula.nodes.size, -entrant.team))
  count = max(2, entrants.size.ceil_div(lane_count))
  dealt = parallel.filled_by(count, turn => deal(entrants, turn, count, teams))
  var divisions = List<Division>()
  for i, division in take dealt {
    invariant divisions.size == i
      and every earlier in divisions { earlier.has_no_substitutes(teams) }

    divisions.push(try division)
  }

  divisions
}

// Each of `count` groups in turn gets the costliest team that's left, and the turns go back and
// forth.
fn deal(entrants: [Entrant], turn: Size, count: Size, teams: [Team]) -> Division? {
  proved require turn < count, every entrant in entrants { can_be_seated(entrant.team, teams) }
  claim if result is some(division) { division.has_no_substitutes(teams) }

  var roster = List<Size>(), minds = List<read Mind>()
  for round in 0..lane_count {
    entrant = entrants.get(round * count + if round % 2 == 0 { turn } else { count - 1 - turn })
      else continue
    roster.push(entrant.team)
    minds.push(entrant.mind)
  }

  Division { roster, group: try Group.of(minds) }
}

// Returns none if the match was left to the plain code.
pub fn League.score(self, home: Size, away: Size) -> Score? {
  require home < @team_count(), away < @team_count()

  claim (result is none) == (@leaves_out(home) or @leaves_out(away))

  host = try @seats[home]
  visitor = try @seats[away]
  @tile_of(host, visitor).scores[host.lane][visitor.lane]
}

// `seed` is the one that the match was played with. A match that wasn't played here has none.
pub fn League.checkpoints(self, home: Size, away: Size, seed: Int) -> List<Checkpoint> {
  require home < @team_count(), away < @team_count()

  host = @seats[home] else return []
  visitor = @seats[away] else return []
  @tile_of(host, visitor).snapshots
    .map(snapshot => snapshot.checkpoint(host.lane, visitor.lane, seed))
}

fn League.tile_of(self, host: Seat, visitor: Seat) -> read Played {
  proved require host.group < @sizes.size, visitor.group < @sizes.size
  claim result.has_size(@sizes[host.group], @sizes[visitor.group])

  @tiles[host.group * @sizes.size + visitor.group]
}
