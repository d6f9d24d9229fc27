test "each number is under its own heading" {
  counts = Counts {
    saw_ball: 1000000,
    saw_teammate: 2,
    said_byte: 3,
    longest_without_ball: 4,
    missed: 5,
    scored: 6,
    lost: 7,
    passed: 8,
    kept: 9,
    seen_passes: 10,
    called_passes: 11,
    received_passes: 12,
    goals: 13,
    own_goals: 14,
  }

  expect table_of([Row { team: "Éclairs", shirt: 2, counts }]).lines()[..3] == [
    "                    Saw   Saw   Used  Longest   Kicks   Kicks  Kicks   Kicks  Kicks"
      + "    Seen  Called  Got a           Own",
    "Team     Shirt     ball  mate  radio   search  missed  scored   lost  passed   kept"
      + "  passes  passes   pass  Goals  goals",
    "Éclairs      2  1000000     2      3        4       5       6      7       8      9"
      + "      10      11     12     13     14",
  ]
}

test "a player has one line, whatever its team is called" (team: Text) {
  row = Row { team: "{team}\n", shirt: 1, counts: Counts {} }
  expect table_of([row, row]).lines().size == table_of([]).lines().size + 2
}
