import random
import soccer { Program }

// Changes a few of a program's bytes, wherever that still leaves a program.
pub fn damaged(original: Program, edit rng: random.Rng) -> Program {
  var program = copy original
  for _ in 0..4 {
    var bytes = program.bytes()
    bytes[rng.below(bytes.size)] = u8(rng.below(256))
    program = Program.from_bytes(bytes) catch soccer.BadBytes(_) { continue }
  }

  program
}
