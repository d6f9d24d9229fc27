# Runs at the ball, and kicks it whenever that's roughly the right way.
  if ball_seen == 1 goto chase
  turn = 12
  drive = 30
  end
chase:
  turn = ball_bearing
  look = ball_bearing
  drive = 100
  forward = cos(heading, 100)
  if forward < 0 goto done
  kick = has_ball * 100
done:
