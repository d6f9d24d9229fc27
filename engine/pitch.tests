test scorer {
  Vector { x: 0 }             => none
  Vector { x: 121 * cm }      => none  // Its center is over the line.
  Vector { x: 122 * cm }      => none  // Its edge is still on the line.
  Vector { x: 122 * cm + 1 }  => :home
  Vector { x: -122 * cm }     => none
  Vector { x: -122 * cm - 1 } => :away
}

test "a player is known by its side and shirt" (player: Player) {
  expect side_of(player).player(shirt_of(player)) == player
}
