# Goes on adjusting its turn until its steps run out.
ponder:
  tries = tries + 1
  wobble = tries % 7
  if wobble < 3 goto ponder
  wobble = wobble - 4
  turn = swing(heading, way)
  turn = turn + wobble
  goto ponder
