// A player's program, and its format in bytes. PROGRAMS.md describes both.

must not panic

pub const max_instructions = 256  // A jump names its instruction in one byte.

pub const cell_count = 128
pub const first_variable = 64  // The gap before the variables leaves room for new sensors.
pub const variable_count = cell_count - first_variable

// The cells that have fixed meanings, in order: the senses, and then the orders.
pub type Cell =
  | zero
  | shirt
  | x
  | y
  | heading
  | camera
  | recharge
  | has_ball
  | bumping
  | whistle
  | ball_seen
  | ball_bearing
  | ball_distance
  | goal_seen
  | goal_bearing
  | goal_distance
  | mate1_seen
  | mate1_bearing
  | mate1_distance
  | mate2_seen
  | mate2_bearing
  | mate2_distance
  | mate3_seen
  | mate3_bearing
  | mate3_distance
  | rival1_seen
  | rival1_bearing
  | rival1_distance
  | rival2_seen
  | rival2_bearing
  | rival2_distance
  | rival3_seen
  | rival3_bearing
  | rival3_distance
  | heard1
  | heard2
  | heard3
  | drive
  | turn
  | look
  | kick
  | say

pub fn is_readable(cell: Int) -> Bool { 0 <= cell < Int(Cell.drive) or is_writable(cell) }

pub fn is_writable(cell: Int) -> Bool {
  Int(Cell.drive) <= cell <= Int(Cell.say) or first_variable <= cell < cell_count
}

// An operation's position here is its code.
pub table Operation | stores: Bool {
  end               | false
  jump_if_equal     | false
  jump_if_unequal   | false
  jump_if_less      | false
  jump_if_at_most   | false
  add               | true
  subtract          | true
  multiply          | true
  divide            | true
  remainder         | true
  bit_and           | true
  bit_or            | true
  min               | true
  max               | true
  swing             | true
  angle             | true
  length            | true
  cos               | true
  sin               | true
}

// An operand's value is the sum of a cell and a number, one of which is always zero. That lets the
// machine fetch either kind without a branch.
pub type Operand { pub readonly cell: u8, pub readonly number: i16 }
  where cell < cell_count and is_readable(cell) and (cell == 0 or number == 0)

pub fn Operand.of_number(number: i16) -> Operand { Operand { cell: 0, number } }

pub fn Operand.of_cell(cell: u8) -> Operand? {
  if is_readable(cell) { Operand { cell, number: 0 } } else { none }
}

// `target` is the cell that the operation stores in, or the instruction that it jumps to.
pub data Instruction { operation: Operation, target: u8, left: Operand, right: Operand }
  where not operation.stores or is_writable(target)

pub fn Instruction.is_jump(self) -> Bool { not @operation.stores and @operation != :end }

const padding = Instruction {
  operation: :end,
  target: 0,
  left: Operand.of_number(0),
  right: Operand.of_number(0),
}

pub type Program {
  slots: [Instruction; max_instructions],
  size: Int where 0 <= it <= max_instructions,
}

Program is Equal

// Why some bytes aren't a program. `offset` is where the faulty instruction starts.
pub data BadBytes { offset: Size, fault: ByteFault }

pub table ByteFault | message: Str {
  cut_short         | "the instruction is cut short"
  unknown_operation | "there's no such operation"
  unknown_cell      | "there's no such cell"
  unwritable_cell   | "only an order or a variable can be set"
  too_long          | "a program has at most 256 instructions"
}

BadBytes is Shown {
  fn text(self) -> Text { "byte {@offset}: {@fault.message}" }
}

// The top bits of an instruction's first byte say which operands are numbers.
const left_is_number: u8 = 0x80
const right_is_number: u8 = 0x40
const operation_bits: u8 = 0x3f

// Returns the program that does nothing.
pub fn Program.empty() -> Program { Program { slots: [padding; max_instructions], size: 0 } }

internal fn Program.instructions(self) -> [Instruction] { @slots[..@size] }

// Returns false if the program is full.
internal fn Program.add(edit self, instruction: Instruction) -> Bool {
  if @size == max_instructions { return false }

  @slots[@size] = instruction
  @size += 1
  true
}

pub fn Program.from_bytes(bytes: [u8]) -> Program fails BadBytes {
  var program = Program.empty(), rest = bytes
  while not rest.is_empty() {
    decreases rest.size

    offset = bytes.size - rest.size
    (instruction, after) = read_instruction(rest) catch fault { fail BadBytes { offset, fault } }
    if not program.add(instruction) { fail BadBytes { offset, fault: :too_long } }
    rest = after
  }

  program
}

// Returns the first instruction, and the bytes after it.
fn read_instruction(bytes: [u8]) -> (Instruction, [u8]) fails ByteFault {
  claim if succeeds { result.1.size < bytes.size }

  [code, target, ..] = bytes else fail :cut_short
  operation = Operation.all.get(code & operation_bits) else fail :unknown_operation
  if operation.stores and not is_writable(target) { fail :unwritable_cell }

  (left, after_left) = read_operand(bytes[2..], (code & left_is_number) != 0)
  (right, after_right) = read_operand(after_left, (code & right_is_number) != 0)
  (Instruction { operation, target, left, right }, after_right)
}

fn read_operand(bytes: [u8], is_number: Bool) -> (Operand, [u8]) fails ByteFault {
  if is_number {
    number = bytes.le16(0) else fail :cut_short
    return (Operand.of_number(i16.wrap(number)), bytes[2..])
  }

  cell = bytes.first() else fail :cut_short
  (Operand.of_cell(cell) else fail :unknown_cell, bytes[1..])
}

pub fn Program.bytes(self) -> List<u8> {
  var bytes = List<u8>()
  for instruction in @instructions() {
    var code = u8(Int(instruction.operation))
    if instruction.left.cell == 0 { code |= left_is_number }
    if instruction.right.cell == 0 { code |= right_is_number }
    bytes.extend([code, instruction.target])
    for operand in [instruction.left, instruction.right] {
      if operand.cell == 0 {
        bytes.put_le16(u16.wrap(operand.number))
      } else {
        bytes.push(operand.cell)
      }
    }
  }

  bytes
}
