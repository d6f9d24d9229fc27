# Leaves the ball to a caller who's nearer to it, and passes to one who's farther up the table.
  if call_age > 6 goto attack
  dx = ball_x - call_x
  dy = ball_y - call_y
  theirs = length(dx, dy)
  theirs = theirs + 4
  if theirs < range goto find_space
  if ball_x > 10 goto attack
  if dx > -30 goto attack
  aim_x = call_x + 20
  aim_y = call_y
  power = 70
  goto attack
find_space:
  go_x = ball_x + 35
  if ball_x < 30 goto choose_wing
  go_x = ball_x - 25  # Nearer to their goal, it waits for a rebound.
choose_wing:
  go_y = ball_y - 35
  if ball_y >= 0 goto travel
  go_y = ball_y + 35
  goto travel
