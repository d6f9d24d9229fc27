// The small computer in each robot.

import ./geometry { Vector, swing, toward }
import ./pitch { team_size }
import ./program {
  Cell, Instruction, Operand, Operation, Program, cell_count, first_variable, max_instructions,
  variable_count,
}
import ./robot { Orders }
import ./senses { Senses, Sighting }

// The instructions that a program may run in one tick. One that never jumps back always finishes.
pub const max_steps = max_instructions

// A program's variables, in the order that its source first sets them.
pub type Memory = [i16; variable_count]

pub data Thought {
  memory: Memory = [0; variable_count],
  orders: Orders = Orders {},
  was_cut_off: Bool = false,  // Whether the program used up its steps. Its orders still stand.
}

pub type Cells = [i16; cell_count]

pub const order_count = 5  // The cells from `drive` to `say`.

pub const silence: i16 = -1

pub type Variable = Int where 0 <= it < variable_count

// A set of variables, with a bit for each.
pub type Variables = u64

pub inline fn has_variable(set: Variables, variable: Variable) -> Bool {
  (set >> variable) & 1 == 1
}

// The variables that a program has read before it set them, and those that it has set.
pub data Usage { were_read: Variables = 0, were_set: Variables = 0 }

// Returns the usage of this, and then of what came later.
pub inline fn Usage.then(self, later: Usage) -> Usage {
  claim every v: Variable {
    has_variable(result.were_set, v)
      == (has_variable(@were_set, v) or has_variable(later.were_set, v))
  }

  claim every v: Variable {
    has_variable(result.were_read, v)
      == (has_variable(@were_read, v)
        or has_variable(later.were_read, v) and not has_variable(@were_set, v))
  }

  Usage {
    were_read: @were_read | (later.were_read & ~@were_set),
    were_set: @were_set | later.were_set,
  }
}

// Says that two memories have the same values for all that was read.
pub spec fn Usage.agrees(self, a: Memory, b: Memory) -> Bool {
  every v: Variable { not has_variable(@were_read, v) or a[v] == b[v] }
}

// Says that `after` is `before`, with the variables that were set taken from `changes`.
pub spec fn Usage.updates(self, before: Memory, changes: Memory, after: Memory) -> Bool {
  every v: Variable {
    after[v] == if has_variable(@were_set, v) { changes[v] } else { before[v] }
  }
}

// Runs a program for one tick, from its first instruction.
pub fn think(program: Program, memory: Memory, senses: Senses) -> Thought {
  claim terminates
  claim never panics
  claim result == thought_of(program, memory, senses)

  think_and_note(program, memory, senses).0
}

spec fn thought_of(program: Program, memory: Memory, senses: Senses) -> Thought {
  end = after_steps(program, first_cells(memory, senses), max_steps)
  thought_in(end.cells, end.is_running(program))
}

// The same, and also returns how the program used its variables.
pub fn think_and_note(program: Program, memory: Memory, senses: Senses) -> (Thought, Usage) {
  claim terminates
  claim never panics
  claim result.0 == thought_of(program, memory, senses)

  // The variables that weren't read make no difference.
  claim every other: Memory {
    if result.1.agrees(memory, other) {
      result.1.explains(result.0, other, thought_of(program, other, senses))
    }
  }

  var cells = first_cells(memory, senses)
  (was_cut_off, usage) = run(program, edit cells)
  thought = thought_in(cells, was_cut_off)

  (thought, usage)
}

// Says that `other` is the same thought, but for the variables that `memory` had and weren't set.
pub spec fn Usage.explains(self, thought: Thought, memory: Memory, other: Thought) -> Bool {
  other.orders == thought.orders
    and other.was_cut_off == thought.was_cut_off
    and @updates(memory, thought.memory, other.memory)
}

inline fn first_cells(memory: Memory, senses: Senses) -> Cells {
  claim every cell in 0..cell_count {
    result[cell]
      == if cell >= first_variable {
        memory[cell - first_variable]
      } else if cell == Int(Cell.say) {
        silence
      } else {
        senses.cell(cell)
      }
  }

  var cells: Cells = [0; cell_count]
  load_senses(edit cells, senses)
  cells[Int(Cell.say)] = silence
  cells[first_variable..].copy_from(memory)
  cells
}

inline fn thought_in(cells: Cells, was_cut_off: Bool) -> Thought {
  claim result.orders == orders_in(cells) and result.was_cut_off == was_cut_off
  claim every v: Variable { result.memory[v] == cells[first_variable + v] }

  var thought = Thought { orders: orders_in(cells), was_cut_off }
  thought.memory.copy_from(cells[first_variable..])
  thought
}

// A program partway through a tick.
spec data Progress { cells: Cells, next: Size = 0, has_ended: Bool = false }

spec fn Progress.is_running(self, program: Program) -> Bool {
  not @has_ended and @next < program.instructions().size
}

spec fn after_steps(program: Program, cells: Cells, count: Int) -> Progress {
  if count <= 0 { return Progress { cells } }

  before = after_steps(program, cells, count - 1)
  if before.is_running(program) {
    before.after(program.instructions()[before.next])
  } else {
    before
  }
}

spec fn Progress.after(self, instruction: Instruction) -> Progress {
  require @next < max_instructions

  match effect(
    instruction.operation,
    fetch(@cells, instruction.left),
    fetch(@cells, instruction.right),
  ) {
    :end => Progress { ..self, has_ended: true }
    :jump(is_taken) => Progress {
      ..self,
      next: if is_taken { instruction.target } else { @next + 1 },
    }
    :store(value) => {
      var cells = @cells
      cells[instruction.target] = value
      Progress { cells, next: @next + 1 }
    }
  }
}

proof fn stays_stopped(program: Program, cells: Cells, count: Int, later: Int) {
  require 0 <= count <= later, not after_steps(program, cells, count).is_running(program)
  decreases later
  claim after_steps(program, cells, later) == after_steps(program, cells, count)

  if later > count { stays_stopped(program, cells, count, later - 1) }
}

// Says that a program says nothing, whatever it senses and remembers.
pub spec fn is_silent(program: Program) -> Bool {
  opaque

  every memory: Memory {
    every senses: Senses { thought_of(program, memory, senses).orders.say is none }
  }
}

pub spec fn never_sets(program: Program, cell: Int) -> Bool {
  every line in program.instructions() { not line.operation.stores or line.target != cell }
}

pub proof fn stays_silent(program: Program) {
  require never_sets(program, Int(Cell.say))
  claim is_silent(program)

  prove every cells: Cells {
    after_steps(program, cells, max_steps).cells[Int(Cell.say)] == cells[Int(Cell.say)]
  } by {
    stays_unset(program, cells, max_steps, Int(Cell.say))
  }
}

proof fn stays_unset(program: Program, cells: Cells, count: Int, cell: Int) {
  require 0 <= cell < cell_count, never_sets(program, cell)
  claim after_steps(program, cells, count).cells[cell] == cells[cell]

  if count > 0 { stays_unset(program, cells, count - 1, cell) }
}

spec fn is_in(set: Variables, cell: Int) -> Bool {
  first_variable <= cell < cell_count and has_variable(set, cell - first_variable)
}

// Says that two sets of cells differ only in variables that weren't read.
spec fn Usage.cannot_tell(self, a: Cells, b: Cells) -> Bool {
  every cell in 0..cell_count {
    if cell < first_variable or is_in(@were_read, cell) { a[cell] == b[cell] }
  }
}

// Says that `after` is `changes`, but for the variables that weren't set, which are as in `before`.
spec fn Usage.leaves(self, before: Cells, changes: Cells, after: Cells) -> Bool {
  every cell in 0..cell_count {
    after[cell]
      == if cell < first_variable or is_in(@were_set, cell) { changes[cell] } else { before[cell] }
  }
}

// Says that a program gets this far from any cells that it can't tell from `start`.
spec fn Usage.tracks(self, program: Program, start: Cells, count: Int, now: Progress) -> Bool {
  opaque

  @leaves(start, now.cells, now.cells) and every other: Cells {
    if @cannot_tell(start, other) {
      there = after_steps(program, other, count)
      there.next == now.next
        and there.has_ended == now.has_ended
        and @leaves(other, now.cells, there.cells)
    }
  }
}

spec fn Usage.ends(self, program: Program, start: Cells, cells: Cells, was_cut_off: Bool) -> Bool {
  @leaves(start, cells, cells) and every other: Cells {
    if @cannot_tell(start, other) {
      end = after_steps(program, other, max_steps)
      end.is_running(program) == was_cut_off and @leaves(other, cells, end.cells)
    }
  }
}

proof fn has_stopped(usage: Usage, program: Program, start: Cells, count: Int, now: Progress) {
  require 0 <= count <= max_steps, usage.tracks(program, start, count, now)
  require count == max_steps or not now.is_running(program)
  claim usage.ends(program, start, now.cells, now.is_running(program))

  prove every other: Cells {
    if usage.cannot_tell(start, other) {
      after_steps(program, other, max_steps) == after_steps(program, other, count)
    }
  } by {
    if count < max_steps { stays_stopped(program, other, count, max_steps) }
  }
}

// Returns whether the program was still running when its steps ran out.
pub fn run(program: Program, edit cells: Cells) -> (Bool, Usage) {
  claim result.1.ends(program, old cells, cells, result.0)

  instructions = program.instructions()
  var next: Size = 0, usage = Usage {}
  for count in 0..max_steps {
    // So far, the variables that haven't been read have made no difference.
    invariant usage.tracks(program, old cells, count, Progress { cells, next })

    instruction = instructions.get(next) else {
      proof has_stopped(usage, program, old cells, count, Progress { cells, next })
      return (false, usage)
    }

    spec (earlier, before) = (usage, Progress { cells, next })
    usage = usage.with_reads(instruction)
    next += 1
    match effect(
      instruction.operation,
      fetch(cells, instruction.left),
      fetch(cells, instruction.right),
    ) {
      :end => {
        spec ended = Progress { ..before, has_ended: true }
        proof goes_on(earlier, usage, program, old cells, count, before, ended)
        return (false, usage)
      }
      :jump(is_taken) => if is_taken { next = instruction.target }
      :store(value) => {
        cells[instruction.target] = value
        usage = usage.with_set(instruction.target)
      }
    }
  }

  (next < instructions.size, usage)
}

proof fn goes_on(
  earlier: Usage,
  usage: Usage,
  program: Program,
  start: Cells,
  count: Int,
  before: Progress,
  now: Progress,
) {
  require count >= 0, earlier.tracks(program, start, count, before), before.is_running(program)

  spec instruction = program.instructions()[before.next]
  spec reading = earlier.with_reads(instruction)

  require now == before.after(instruction)
  require usage
    == if instruction.operation.stores { reading.with_set(instruction.target) } else { reading }

  claim usage.tracks(program, start, count + 1, now)
}

inline fn Usage.with_reads(self, instruction: Instruction) -> Usage {
  claim result.were_set == @were_set
  claim every cell in 0..cell_count {
    is_in(result.were_read, cell)
      == (is_in(@were_read, cell)
        or cell >= first_variable
          and (cell == instruction.left.cell or cell == instruction.right.cell)
          and not is_in(@were_set, cell))
  }

  operands = bit_of(instruction.left.cell) | bit_of(instruction.right.cell)
  Usage { ..self, were_read: @were_read | (operands & ~@were_set) }
}

inline fn Usage.with_set(self, target: u8) -> Usage {
  require target < cell_count

  claim result.were_read == @were_read
  claim every cell in 0..cell_count {
    is_in(result.were_set, cell)
      == (is_in(@were_set, cell) or cell >= first_variable and cell == target)
  }

  Usage { ..self, were_set: @were_set | bit_of(target) }
}

inline fn bit_of(cell: u8) -> Variables {
  require cell < cell_count

  claim every v: Variable { has_variable(result, v) == (cell == first_variable + v) }

  variable_bits.by_cell[cell]
}

type Bits { by_cell: [Variables; cell_count] }
  where every cell in 0..cell_count {
    by_cell[cell] == if cell < first_variable { 0 } else { u64(1) << (cell - first_variable) }
  }

const variable_bits = variable_bit_table()

fn variable_bit_table() -> Bits {
  var by_cell = [u64(0); cell_count]
  for variable in 0..variable_count { by_cell[first_variable + variable] = u64(1) << variable }
  Bits { by_cell }
}

type Effect = end | jump(Bool) | store(i16)

inline fn effect(operation: Operation, a: i16, b: i16) -> Effect {
  claim (result is :store(_)) == operation.stores

  match operation {
    :end => :end
    :jump_if_equal => :jump(a == b)
    :jump_if_unequal => :jump(a != b)
    :jump_if_less => :jump(a < b)
    :jump_if_at_most => :jump(a <= b)
    :add => :store(a +% b)
    :subtract => :store(a -% b)
    :multiply => :store(a *% b)
    :divide => :store(if b == 0 { 0 } else { i16.wrap(Int(a) / b) })
    :remainder => :store(if b == 0 { 0 } else { i16.wrap(Int(a) % b) })
    :bit_and => :store(a & b)
    :bit_or => :store(a | b)
    :min => :store(min(a, b))
    :max => :store(max(a, b))
    :swing => :store(i16(swing(u8.wrap(a), u8.wrap(b))))
    :angle => :store(i16(Vector { x: a, y: b }.angle()))
    :length => :store(i16.wrap(Vector { x: a, y: b }.length()))
    :cos => :store(i16.wrap(toward(u8.wrap(a), b).x))
    :sin => :store(i16.wrap(toward(u8.wrap(a), b).y))
  }
}

fn fetch(cells: Cells, operand: Operand) -> i16 { cells[operand.cell] +% operand.number }

fn load_senses(edit cells: Cells, senses: Senses) {
  proved require cells == [0; cell_count]
  claim every cell in 0..cell_count { cells[cell] == senses.cell(cell) } by { cases cell }

  cells[Int(Cell.shirt)] = i16(senses.shirt)
  cells[Int(Cell.x)] = senses.x
  cells[Int(Cell.y)] = senses.y
  cells[Int(Cell.heading)] = senses.heading
  cells[Int(Cell.camera)] = senses.camera
  cells[Int(Cell.recharge)] = senses.recharge
  cells[Int(Cell.has_ball)] = i16(Int(senses.has_ball))
  cells[Int(Cell.bumping)] = i16(Int(senses.is_bumping))
  cells[Int(Cell.whistle)] = i16(Int(senses.hears_whistle))
  load_sighting(edit cells, Int(Cell.ball_seen), senses.ball)
  load_sighting(edit cells, Int(Cell.goal_seen), senses.goal)
  for i in 0..team_size {
    load_sighting(edit cells, Int(Cell.mate1_seen) + 3 * i, senses.teammates[i])
    load_sighting(edit cells, Int(Cell.rival1_seen) + 3 * i, senses.rivals[i])
    cells[Int(Cell.heard1) + i] = if senses.heard[i] is some(byte) { byte } else { silence }
  }
}

// A sighting has three cells in a row, which stay 0 if there's nothing to see.
fn load_sighting(edit cells: Cells, first: Int, sighting: Sighting?) {
  require 0 <= first <= cell_count - 3

  seen = sighting else return
  cells[first] = 1
  cells[first + 1] = seen.bearing
  cells[first + 2] = seen.distance
}

// A motor that's asked for too much does what it can, and a bearing goes around the circle.
fn orders_in(cells: Cells) -> Orders {
  say = cells[Int(Cell.say)]
  Orders {
    drive: cells[Int(Cell.drive)].clamp(-100, 100),
    turn: i8.wrap(cells[Int(Cell.turn)]),
    look: i8.wrap(cells[Int(Cell.look)]),
    kick: cells[Int(Cell.kick)].clamp(0, 100),
    say: if say < 0 { none } else { u8.wrap(say) },
  }
}
