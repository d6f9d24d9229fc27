import random
import soccer { Program }

// Changes a few of a program's bytes, wherever that still leaves a program.
pub fn damaged(original: Program, edit rng: random.Rng) -> Program {
  var program = copy original
  for _ in 0..4 {
    var bytes = program.bytes()
    bytes[rng.below(bytes.size)] = u8(rng.below(256))
    program = Program.from_bytes(bytes) catch soccer.BadBytes(_) { continue }
  }

  program
}

// Returns a program of any instructions, cells and numbers. One jump in eight may go back.
pub fn noise(size: Int, edit rng: random.Rng) -> Program {
  var bytes = List<u8>()
  for at in 0..size {
    code = if rng.below(60) == 0 { 0 } else { 1 + rng.below(18) }
    ahead = if rng.below(8) == 0 { rng.below(size) } else { min(at + 1 + rng.below(12), 255) }
    target = if code <= 4 { ahead } else { any_cell(from: 37, edit rng) }
    has_number = rng.below(2) == 0
    bytes.extend([u8(code + 64 * Int(has_number)), u8(target), u8(any_cell(from: 0, edit rng))])
    if has_number {
      bytes.put_le16(u16.wrap(rng.between(-32768, 32767) >> rng.below(16)))
    } else {
      bytes.push(u8(any_cell(from: 0, edit rng)))
    }
  }

  Program.from_bytes(bytes) catch e { panic("noise is always a program: {e}") }
}

// Returns a variable, or a sensor or an order that's no earlier than `from`.
fn any_cell(from: Int, edit rng: random.Rng) -> Int {
  if rng.below(2) == 0 { rng.between(from, 41) } else { 127 - rng.below(1 + rng.below(64)) }
}
