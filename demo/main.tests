import system { FakeStdout }

test "the demo prints a league, its report, and what the players knew before a goal" {
  var stdout = FakeStdout.new()
  code = with Console = edit stdout { main() }
  expect code == 0
  lines = stdout.out.utf8_lossy().lines().map(line => copy line)

  // These scores change if the physics or the sample programs do.
  expect lines[..2] == ["Bees 5-6 Foxes", "Bees 4-6 Owls"]
  expect lines.has("1. Whisperers      4     1     1    31    20    13")
  expect lines.any(line => {
    line.words().list().join(" ") == "Whisperers 2 12483 7159 12483 256 0 13 99 12 7 2 9 10 14 0"
  })

  expect lines.has(":..................o.A2    H3                                :")
  expect lines.has("H3 sees A2, and hears 39 from H1, 177 from H2")
}
