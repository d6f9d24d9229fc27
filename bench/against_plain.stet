// A league plays its matches side by side, and its replays start from snapshots. This checks whole
// leagues against `rewind`, which has neither shortcut. Its argument is the length of a match.

import parallel
import random
import soccer { Team, Tournament }

import ./entries
import ./damage { damaged, noise }

fn main() {
  [argument] = Env.args() else panic("give the number of ticks")
  ticks = argument.to_int() else panic("give the number of ticks")
  check(Tournament.play(entries.teams(64), seed: 2, ticks: ticks))

  // The vector code plays only some of these, since it knows nothing of half time.
  check(Tournament.play(entries.teams(16, with_substitutes: 5), seed: 5, ticks: ticks))

  // These make three groups, and do things that nobody planned.
  var rng = random.new(ticks), teams = entries.teams(70)
  for edit team in teams {
    for edit program in team.programs { program = damaged(program, edit rng) }
  }

  check(Tournament.play(teams, seed: 3, ticks: ticks / 4))

  // These are random from start to end, and up to the largest size.
  teams = List.filled_by(40, i => {
    size = [8, 30, 90, 256][i % 4]
    Team {
      name: "Noise",
      programs: [noise(size, edit rng), noise(size, edit rng), noise(i, edit rng)],
    }
  })

  check(Tournament.play(teams, seed: 4, ticks: 40))
}

fn check(league: Tournament) {
  _ = parallel.filled_by(league.fixtures.size, index => {
    fixture = league.fixtures[index]
    var game = league.rewind(fixture)
    if index % 23 == 0 and league.replay(fixture) != game.record() {
      panic("fixture {index}'s replay isn't the plain one")
    }

    if game.finish() != fixture.score { panic("fixture {index}'s score isn't the plain one") }
    true
  })
}
