# Points the camera where the ball should be, or sweeps it around if the news is stale.
  dx = ball_x - x
  dy = ball_y - y
  to_ball = angle(dx, dy)
  range = length(dx, dy)
  look = to_ball - heading
  if age < 8 goto faced
  look = camera + 24
faced:
  aim_x = 135  # Unless it finds something better, it shoots at the goal.
  aim_y = 0
  power = 100
