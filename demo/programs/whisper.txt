# Talks in squares of an 11 by 11 grid over the table. A byte under 128 means "the ball is in this
# square", and one with 128 added means "I'm in this square, and I can see the ball. Pass!"
  call_age = call_age + 1
  call_age = min(call_age, 99)
  byte = heard1
  next = max(heard2, heard3)
listen:
  if byte < 0 goto listened
  square = byte & 127
  dx = square / 11
  dx = dx * 22
  dx = dx - 110
  dy = square % 11
  dy = dy * 15
  dy = dy - 75
  if byte >= 128 goto called
  if age < 2 goto listened  # Its own eyes are better than hearsay.
  ball_x = dx
  ball_y = dy
  age = 1
  goto listened
called:
  call_x = dx
  call_y = dy
  call_age = 0
listened:
  byte = next
  next = -1
  if byte >= 0 goto listen

# The keeper only reports the ball. The others call for it on every other tick.
  beat = 1 - beat
  if ball_seen == 0 goto spoken
  dx = ball_x
  dy = ball_y
  say = 0
  if shirt == 1 goto speak
  if beat == 0 goto speak
  dx = x
  dy = y
  say = 128
speak:
  dx = dx + 120
  dx = dx / 22
  dx = min(dx, 10)
  dx = dx * 11
  dy = dy + 82
  dy = dy / 15
  say = say + dx
  say = say + dy
spoken:
