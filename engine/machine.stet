// The small computer in each robot.

import ./geometry { Vector, swing, toward }
import ./pitch { team_size }
import ./program {
  Cell, Operand, Program, cell_count, first_variable, max_instructions, variable_count,
}
import ./robot { Orders }
import ./senses { Senses, Sighting }

// The instructions that a program may run in one tick. One that never jumps back always finishes.
pub const max_steps = max_instructions

// A program's variables, in the order that its source first sets them.
pub type Memory = [i16; variable_count]

pub data Thought {
  memory: Memory = [0; variable_count],
  orders: Orders = Orders {},
  was_cut_off: Bool = false,  // Whether the program used up its steps. Its orders still stand.
}

pub type Cells = [i16; cell_count]

pub const order_count = 5  // The cells from `drive` to `say`.

pub const silence: i16 = -1

// A set of variables, with a bit for each.
pub type Variables = u64

// Runs a program for one tick, from its first instruction.
pub fn think(program: Program, memory: Memory, senses: Senses) -> Thought {
  claim terminates
  claim never panics

  think_and_note(program, memory, senses).0
}

// The same, and also returns the variables that the program set.
pub fn think_and_note(program: Program, memory: Memory, senses: Senses) -> (Thought, Variables) {
  claim terminates
  claim never panics

  var cells: Cells = [0; cell_count]
  load_senses(edit cells, senses)
  cells[Int(Cell.say)] = silence
  cells[first_variable..].copy_from(memory)

  (was_cut_off, were_set) = run(program, edit cells)

  var thought = Thought { orders: orders_in(cells), was_cut_off }
  thought.memory.copy_from(cells[first_variable..])
  (thought, were_set)
}

// Returns whether the program was still running when its steps ran out, and the variables it set.
pub fn run(program: Program, edit cells: Cells) -> (Bool, Variables) {
  instructions = program.instructions()
  var next = 0, were_set: Variables = 0
  for _ in 0..max_steps {
    instruction = instructions.get(next) else return (false, were_set)
    next += 1
    a = fetch(cells, instruction.left)
    b = fetch(cells, instruction.right)
    target = instruction.target
    value = match instruction.operation {
      :end => return (false, were_set)
      :jump_if_equal => {
        if a == b { next = target }
        continue
      }
      :jump_if_unequal => {
        if a != b { next = target }
        continue
      }
      :jump_if_less => {
        if a < b { next = target }
        continue
      }
      :jump_if_at_most => {
        if a <= b { next = target }
        continue
      }
      :add => a +% b
      :subtract => a -% b
      :multiply => a *% b
      :divide => if b == 0 { 0 } else { i16.wrap(Int(a) / b) }
      :remainder => if b == 0 { 0 } else { i16.wrap(Int(a) % b) }
      :bit_and => a & b
      :bit_or => a | b
      :min => min(a, b)
      :max => max(a, b)
      :swing => i16(swing(u8.wrap(a), u8.wrap(b)))
      :angle => i16(Vector { x: a, y: b }.angle())
      :length => i16.wrap(Vector { x: a, y: b }.length())
      :cos => i16.wrap(toward(u8.wrap(a), b).x)
      :sin => i16.wrap(toward(u8.wrap(a), b).y)
    }

    cells[target] = value
    were_set |= variable_bits[target]
  }

  (next < instructions.size, were_set)
}

const variable_bits = variable_bit_table()

fn variable_bit_table() -> [Variables; cell_count] {
  var bits = [u64(0); cell_count]
  for variable in 0..variable_count { bits[first_variable + variable] = u64(1) << variable }
  bits
}

fn fetch(cells: Cells, operand: Operand) -> i16 { cells[operand.cell] +% operand.number }

fn load_senses(edit cells: Cells, senses: Senses) {
  proved require cells == [0; cell_count]
  claim every cell in 0..cell_count { cells[cell] == senses.cell(cell) } by { cases cell }

  cells[Int(Cell.shirt)] = i16(senses.shirt)
  cells[Int(Cell.x)] = senses.x
  cells[Int(Cell.y)] = senses.y
  cells[Int(Cell.heading)] = senses.heading
  cells[Int(Cell.camera)] = senses.camera
  cells[Int(Cell.recharge)] = senses.recharge
  cells[Int(Cell.has_ball)] = i16(Int(senses.has_ball))
  cells[Int(Cell.bumping)] = i16(Int(senses.is_bumping))
  cells[Int(Cell.whistle)] = i16(Int(senses.hears_whistle))
  load_sighting(edit cells, Int(Cell.ball_seen), senses.ball)
  load_sighting(edit cells, Int(Cell.goal_seen), senses.goal)
  for i in 0..team_size {
    load_sighting(edit cells, Int(Cell.mate1_seen) + 3 * i, senses.teammates[i])
    load_sighting(edit cells, Int(Cell.rival1_seen) + 3 * i, senses.rivals[i])
    cells[Int(Cell.heard1) + i] = if senses.heard[i] is some(byte) { byte } else { silence }
  }
}

// A sighting has three cells in a row, which stay 0 if there's nothing to see.
fn load_sighting(edit cells: Cells, first: Int, sighting: Sighting?) {
  require 0 <= first <= cell_count - 3

  seen = sighting else return
  cells[first] = 1
  cells[first + 1] = seen.bearing
  cells[first + 2] = seen.distance
}

// A motor that's asked for too much does what it can, and a bearing goes around the circle.
fn orders_in(cells: Cells) -> Orders {
  say = cells[Int(Cell.say)]
  Orders {
    drive: cells[Int(Cell.drive)].clamp(-100, 100),
    turn: i8.wrap(cells[Int(Cell.turn)]),
    look: i8.wrap(cells[Int(Cell.look)]),
    kick: cells[Int(Cell.kick)].clamp(0, 100),
    say: if say < 0 { none } else { u8.wrap(say) },
  }
}
