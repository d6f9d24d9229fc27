import system { FakeStdout }

test "the demo prints a league, its report, and what the players knew before a goal" {
  var stdout = FakeStdout.new()
  code = with Console = edit stdout { main() }
  expect code == 0
  lines = stdout.out.utf8_lossy().lines().map(line => copy line)

  // These scores change if the physics or the sample programs do.
  expect lines[..2] == ["Bees 3-4 Foxes", "Bees 1-4 Owls"]
  expect lines.has("1. Owls            3     2     1    23    17    11")
  expect lines.any(line => {
    line.words().list().join(" ") == "Whisperers 2 11687 7226 11687 366 0 10 93 15 6 5 13 14 11 0"
  })

  expect lines.has(":.          H3                                         A1    :")
  expect lines.has("H3 sees H1, H2, A2, and hears 4 from H1")
}

test "a frame is shown with a long cone, and a player who hears both teammates" {
  league = Tournament.play(teams.all(), seed: 1)
  frame = league.replay(league.fixtures[11])[457]
  expect picture.draw(frame, watcher: 4)
    .lines()
    .has(":..................o.A2    H3                                :")
  expect describe(:home, frame.senses[2]) == "sees A2, and hears 39 from H1, 177 from H2"
}
