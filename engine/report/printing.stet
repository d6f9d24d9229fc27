// Lays out a report's rows as a plain table.

import unicode { Align }

import ./counts { Counts, Row }

// Each heading has two lines.
table Column           | top: Str  | bottom: Str {
  saw_ball             | "Saw"     | "ball"
  saw_teammate         | "Saw"     | "mate"
  said_byte            | "Used"    | "radio"
  longest_without_ball | "Longest" | "search"
  missed               | "Kicks"   | "missed"
  scored               | "Kicks"   | "scored"
  lost                 | "Kicks"   | "lost"
  passed               | "Kicks"   | "passed"
  kept                 | "Kicks"   | "kept"
  seen_passes          | "Seen"    | "passes"
  called_passes        | "Called"  | "passes"
  received_passes      | "Got a"   | "pass"
  goals                | ""        | "Goals"
  own_goals            | "Own"     | "goals"
}

const key = """
  Seeing, the radio and the longest search for the ball are in ticks. 20 ticks make a second.
  A pass is seen if the kicker had just seen that teammate, and called if it had just heard them.
  """

pub fn table_of(rows: [Row]) -> Text {
  var cells: List<List<Text>> = [
    ["", ""] + Column.all.map(column => copy column.top),
    ["Team", "Shirt"] + Column.all.map(column => copy column.bottom),
  ]

  for row in rows {
    cells.push([row.team, "{row.shirt}"] + Column.all.map(column => "{column.of(row.counts)}"))
  }

  alignments = [Align.left, Align.right] + Column.all.map(_ => Align.right)
  "{unicode.format_table(cells, alignments)}\n{key}"
}

fn Column.of(self, counts: Counts) -> Int {
  match self {
    :saw_ball => counts.saw_ball
    :saw_teammate => counts.saw_teammate
    :said_byte => counts.said_byte
    :longest_without_ball => counts.longest_without_ball
    :missed => counts.missed
    :scored => counts.scored
    :lost => counts.lost
    :passed => counts.passed
    :kept => counts.kept
    :seen_passes => counts.seen_passes
    :called_passes => counts.called_passes
    :received_passes => counts.received_passes
    :goals => counts.goals
    :own_goals => counts.own_goals
  }
}
