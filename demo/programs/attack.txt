# Curls around behind the ball, and kicks it toward aim_x, aim_y.
attack:
  if age > 40 goto fall_back
  dx = aim_x - ball_x
  dy = aim_y - ball_y
  aim = angle(dx, dy)
  curl = swing(aim, to_ball)
  curl = max(curl, -80)
  curl = min(curl, 80)
  near = max(range, 16)
  curl = curl * 9
  curl = curl / near
  way = to_ball + curl
  if has_ball == 0 goto steer
  way = aim
  miss = swing(heading, aim)
  if miss < -28 goto steer
  if miss > 28 goto steer
  kick = power
  goto steer

fall_back:
  go_x = -65
  go_y = 0

# Drives to go_x, go_y.
travel:
  dx = go_x - x
  dy = go_y - y
  way = angle(dx, dy)
  left = length(dx, dy)
  if left > 5 goto steer
  end

# Turns toward `way`, and slows down for a sharp turn.
steer:
  turn = swing(heading, way)
  drive = cos(turn, 200)
  drive = drive + 25
