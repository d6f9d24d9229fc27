// Makes up an association's teams, which are like the samples but differ from each other.

import random
import soccer { Program, Team }

const bee: Str = embed "../demo/programs/bee.txt"
const watch: Str = embed "../demo/programs/watch.txt"
const whisper: Str = embed "../demo/programs/whisper.txt"
const face: Str = embed "../demo/programs/face.txt"
const keep: Str = embed "../demo/programs/keep.txt"
const pass: Str = embed "../demo/programs/pass.txt"
const attack: Str = embed "../demo/programs/attack.txt"
const aim: Str = embed "programs/aim.txt"
const look_up: Str = embed "programs/look_up.txt"
const ponder: Str = embed "programs/ponder.txt"

// The first `with_substitutes` of them name three substitutes, who play like the next team.
pub fn teams(count: Size, with_substitutes: Size = 0) -> List<Team> {
  var rng = random.new(1), entries = List<Team>()
  for number in 0..count {
    programs = [1, 2, 3].map(shirt => varied(source(number, shirt), edit rng))
    entries.push(Team { name: "Team {number}", programs: [programs[0], programs[1], programs[2]] })
  }

  for number in 0..with_substitutes {
    next = entries[(number + 1) % count].programs
    entries[number].substitutes = [next[0], next[1], next[2]]
  }

  entries
}

fn source(number: Int, shirt: Int) -> Text {
  // Three teams in 32 have players that loop until their steps run out.
  if number % 32 == 4 { return "top:\n{bee}goto top" }
  if number % 32 == 13 and shirt > 1 { return watch + face + attack + ponder }
  if number % 32 == 23 and shirt == 2 { return "top:\n{watch}{whisper}{face}{attack}goto top" }

  radio = if number % 8 >= 3 { whisper } else { "" }
  role = match (number % 8, shirt) {
    (0, _) | (4, 3) => return bee
    (1, _) => ""
    (_, 1) => keep
    (2, _) => look_up
    (3, _) => aim + pass
    else => pass
  }

  watch + radio + face + role + attack
}

// Changes each number in a program by up to a tenth, except in the code that radios share.
fn varied(text: Str, edit rng: random.Rng) -> Program {
  lines = text.lines().map(line => {
    line.words()
      .map(word => {
        number = word.to_int() else return copy word
        if whisper.contains(line) { return copy word }
        "{number + rng.between(-number.abs() / 10, number.abs() / 10)}"
      })
      .join(" ")
  })

  soccer.assemble(lines.join("\n")) catch e { panic("a sample is faulty: {e}") }
}
