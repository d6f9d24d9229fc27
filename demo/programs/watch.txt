# Keeps track of the ball. It's thought to be at ball_x, ball_y, and that news is `age` ticks old.
  age = age + 1
  age = min(age, 99)
  if whistle == 0 goto look_up
  ball_x = 0
  ball_y = 0
  age = 0
look_up:
  if ball_seen == 0 goto watched
  way = heading + ball_bearing
  dx = cos(way, ball_distance)
  dy = sin(way, ball_distance)
  ball_x = x + dx
  ball_y = y + dy
  age = 0
watched:
