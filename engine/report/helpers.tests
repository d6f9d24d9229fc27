import ../pitch { per_player }
import ./counts { Row }
import ./touches { Touchers }

pub fn only(players: [Int]) -> Touchers { Touchers { players: per_player(p => players.has(p)) } }

// Returns a row's counts, in the order of the printed table's columns.
pub fn columns_of(row: Row) -> List<Int> {
  c = row.counts
  [c.saw_ball, c.saw_teammate, c.said_byte, c.longest_without_ball]
    + [c.missed, c.scored, c.lost, c.passed, c.kept]
    + [c.seen_passes, c.called_passes, c.received_passes, c.goals, c.own_goals]
}

// Writes those in four groups: looking and calling; kicks; passes; and goals.
pub fn numbers(row: Row) -> Text {
  all = columns_of(row).map(count => "{count}")
  [all[..4], all[4..9], all[9..12], all[12..]].map(group => group.join(", ")).join("; ")
}
