// Sample teams. Most of their programs are several files from programs/, one after another.

import soccer { Team }

const bee: Str = embed "programs/bee.txt"
const watch: Str = embed "programs/watch.txt"
const whisper: Str = embed "programs/whisper.txt"
const face: Str = embed "programs/face.txt"
const keep: Str = embed "programs/keep.txt"
const pass: Str = embed "programs/pass.txt"
const attack: Str = embed "programs/attack.txt"

pub fn all() -> List<Team> {
  [
    // They all run at the ball.
    team("Bees", keeper: bee, forward: bee),

    // They remember where the ball was and get behind it, but nobody stays in goal.
    team("Foxes", keeper: watch + face + attack, forward: watch + face + attack),

    // They have a keeper, and never say a word.
    team("Owls", keeper: watch + face + keep + attack, forward: watch + face + attack),

    // They're the Owls with radios.
    team(
      "Whisperers",
      keeper: watch + whisper + face + keep + attack,
      forward: watch + whisper + face + pass + attack,
    ),
  ]
}

fn team(name: Str, keeper: Str, forward: Str) -> Team {
  Team {
    name,
    programs: [soccer.assemble(keeper), soccer.assemble(forward), soccer.assemble(forward)],
  }
}
