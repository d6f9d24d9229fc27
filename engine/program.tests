import ./assembler { assemble }
import ./helpers { chaser }

test "an instruction is an operation, a target and two operands" {
  // turn = ball_bearing * -2
  bytes: [u8] = [0x47, 38, 11, 0xfe, 0xff]
  program = Program.from_bytes(bytes)
  [only] = program.instructions() else panic("there's one instruction")
  expect only.operation == :multiply and only.target == Int(Cell.turn)
  expect only.left.cell == Int(Cell.ball_bearing) and only.right.number == -2
  expect program.bytes() == bytes
}

expect Program.from_bytes([]) == Program.empty()
expect Program.from_bytes([5]) fails BadBytes { offset: 0, fault: :cut_short }
expect Program.from_bytes([0x45, 64, 1, 0]) fails BadBytes { offset: 0, fault: :cut_short }
expect Program.from_bytes([19, 64, 1, 1]) fails BadBytes { offset: 0, fault: :unknown_operation }
expect Program.from_bytes([0, 0, 0, 0, 5, 64, 1]) fails BadBytes { offset: 4, fault: :cut_short }

test "bytes that are cut between two instructions are just a shorter program" {
  whole = assemble(chaser)
  bytes = whole.bytes()
  expect bytes.size == 32
  expect Program.from_bytes(bytes[..21]).instructions() == whole.instructions()[..4]
  expect Program.from_bytes(bytes[..20]) fails BadBytes { offset: 16, fault: :cut_short }
}

test "a program can't read outside its own cells" {
  expect Program.from_bytes([5, 64, 1, each(42, 63, 128, 255)]) fails BadBytes {
    offset: 0,
    fault: :unknown_cell,
  }
}

test "a program can't write to a sensor" {
  expect Program.from_bytes([5, each(0, 1, 36, 42, 128), 1, 1]) fails BadBytes {
    offset: 0,
    fault: :unwritable_cell,
  }
}

test "a program has room for 256 instructions" {
  expect Program.from_bytes(List.filled(4 * 256, u8(0))).instructions().size == 256
  expect Program.from_bytes(List.filled(4 * 257, u8(0))) fails BadBytes {
    offset: 1024,
    fault: :too_long,
  }
}

fn refusal(bytes: [u8]) -> Text {
  _ = Program.from_bytes(bytes) catch e { return "{e}" }
  "accepted"
}

test "bytes that are refused print their reason" {
  expect refusal([0, 0, 0, 0, 5, 64, 1]) == "byte 4: the instruction is cut short"
  expect refusal([19, 64, 1, 1]) == "byte 0: there's no such operation"
  expect refusal([5, 64, 1, 42]) == "byte 0: there's no such cell"
  expect refusal([5, 2, 1, 1]) == "byte 0: only an order or a variable can be set"
  expect refusal(List.filled(1028, u8(0))) == "byte 1024: a program has at most 256 instructions"
}

test "a program comes back from its bytes" (instructions: List<Instruction>) {
  var program = Program.empty()
  for instruction in instructions { _ = program.add(instruction) }
  expect Program.from_bytes(program.bytes()) == program
}
