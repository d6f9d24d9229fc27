# Slides along the goal's mouth, side on, and only comes out for a ball that's close in front of it.
  if age > 4 goto guard
  if ball_x > -60 goto guard
  if dx < 5 goto guard
  if range < 15 goto attack
guard:
  go_x = -108
  go_y = ball_y * 8
  go_y = go_y / 10
  go_y = max(go_y, -22)
  go_y = min(go_y, 22)
  if x > -96 goto travel
  turn = swing(heading, 64)
  drive = go_y - y
  drive = sin(heading, drive)
  drive = drive * 25
  end
