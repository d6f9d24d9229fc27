# Passes to the other forward, if it can see that one far enough away.
  bearing = mate2_bearing + mate3_bearing
  far = mate2_distance + mate3_distance
  if far < 40 goto looked_up
  way = heading + bearing
  dx = cos(way, far)
  if dx < 10 goto looked_up
  dy = sin(way, far)
  aim_x = x + dx
  aim_y = y + dy
  power = 70
looked_up:
