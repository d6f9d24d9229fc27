import ./counts { Row }

// Writes a row's numbers as the ticket for reports does.
pub fn numbers(row: Row) -> Text {
  c = row.counts
  "{c.saw_ball}, {c.saw_teammate}, {c.said_byte}, {c.longest_without_ball}; "
    + "{c.missed}, {c.scored}, {c.lost}, {c.passed}, {c.kept}; "
    + "{c.seen_passes}, {c.called_passes}, {c.received_passes}; {c.goals}, {c.own_goals}"
}
