# Shoots for a corner if it can see the keeper, and softly if the goal is close.
  if rival1_seen == 0 goto aimed
  aim_y = 16
  way = heading + rival1_bearing
  dy = sin(way, rival1_distance)
  dy = dy + y
  if dy < 0 goto aimed
  aim_y = -16
aimed:
  if goal_seen == 0 goto weighed
  power = goal_distance + 50
weighed:
