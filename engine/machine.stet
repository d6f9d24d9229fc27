// The small computer in each robot.

import ./geometry { Vector, swing, toward }
import ./pitch { team_size }
import ./program {
  Cell, Operand, Program, cell_count, first_variable, max_instructions, variable_count,
}
import ./robot { Orders }
import ./senses { Senses, Sighting }

// The instructions that a program may run in one tick. One that never jumps back always finishes.
pub const max_steps = max_instructions

// A program's variables, in the order that its source first sets them.
pub type Memory = [i16; variable_count]

pub data Thought {
  memory: Memory = [0; variable_count],
  orders: Orders = Orders {},
  was_cut_off: Bool = false,  // Whether the program used up its steps. Its orders still stand.
}

pub type Cells = [i16; cell_count]

const silence: i16 = -1

// Runs a program for one tick, from its first instruction.
pub fn think(program: Program, memory: Memory, senses: Senses) -> Thought {
  claim terminates
  claim never panics

  var cells: Cells = [0; cell_count]
  load_senses(edit cells, senses)
  cells[Int(Cell.say)] = silence
  cells[first_variable..].copy_from(memory)

  was_cut_off = run(program, edit cells)

  var thought = Thought { orders: orders_in(cells), was_cut_off }
  thought.memory.copy_from(cells[first_variable..])
  thought
}

// Returns true if the program was still running when its steps ran out.
pub fn run(program: Program, edit cells: Cells) -> Bool {
  instructions = program.instructions()
  var next = 0
  for _ in 0..max_steps {
    instruction = instructions.get(next) else return false
    next += 1
    a = fetch(cells, instruction.left)
    b = fetch(cells, instruction.right)
    target = instruction.target
    match instruction.operation {
      :end => return false
      :jump_if_equal => if a == b { next = target }
      :jump_if_unequal => if a != b { next = target }
      :jump_if_less => if a < b { next = target }
      :jump_if_at_most => if a <= b { next = target }
      :add => cells[target] = a +% b
      :subtract => cells[target] = a -% b
      :multiply => cells[target] = a *% b
      :divide => cells[target] = if b == 0 { 0 } else { i16.wrap(Int(a) / b) }
      :remainder => cells[target] = if b == 0 { 0 } else { i16.wrap(Int(a) % b) }
      :bit_and => cells[target] = a & b
      :bit_or => cells[target] = a | b
      :min => cells[target] = min(a, b)
      :max => cells[target] = max(a, b)
      :swing => cells[target] = swing(u8.wrap(a), u8.wrap(b))
      :angle => cells[target] = Vector { x: a, y: b }.angle()
      :length => cells[target] = i16.wrap(Vector { x: a, y: b }.length())
      :cos => cells[target] = i16.wrap(toward(u8.wrap(a), b).x)
      :sin => cells[target] = i16.wrap(toward(u8.wrap(a), b).y)
    }
  }

  next < instructions.size
}

fn fetch(cells: Cells, operand: Operand) -> i16 { cells[operand.cell] +% operand.number }

fn load_senses(edit cells: Cells, senses: Senses) {
  cells[Int(Cell.shirt)] = i16(senses.shirt)
  cells[Int(Cell.x)] = senses.x
  cells[Int(Cell.y)] = senses.y
  cells[Int(Cell.heading)] = senses.heading
  cells[Int(Cell.camera)] = senses.camera
  cells[Int(Cell.recharge)] = senses.recharge
  cells[Int(Cell.has_ball)] = i16(Int(senses.has_ball))
  cells[Int(Cell.bumping)] = i16(Int(senses.is_bumping))
  cells[Int(Cell.whistle)] = i16(Int(senses.hears_whistle))
  load_sighting(edit cells, Int(Cell.ball_seen), senses.ball)
  load_sighting(edit cells, Int(Cell.goal_seen), senses.goal)
  for i in 0..team_size {
    load_sighting(edit cells, Int(Cell.mate1_seen) + 3 * i, senses.teammates[i])
    load_sighting(edit cells, Int(Cell.rival1_seen) + 3 * i, senses.rivals[i])
    cells[Int(Cell.heard1) + i] = if senses.heard[i] is some(byte) { byte } else { silence }
  }
}

// A sighting has three cells in a row, which stay 0 if there's nothing to see.
fn load_sighting(edit cells: Cells, first: Int, sighting: Sighting?) {
  require 0 <= first <= cell_count - 3

  seen = sighting else return
  cells[first] = 1
  cells[first + 1] = seen.bearing
  cells[first + 2] = seen.distance
}

// A motor that's asked for too much does what it can, and a bearing goes around the circle.
fn orders_in(cells: Cells) -> Orders {
  say = cells[Int(Cell.say)]
  Orders {
    drive: cells[Int(Cell.drive)].clamp(-100, 100),
    turn: i8.wrap(cells[Int(Cell.turn)]),
    look: i8.wrap(cells[Int(Cell.look)]),
    kick: cells[Int(Cell.kick)].clamp(0, 100),
    say: if say < 0 { none } else { u8.wrap(say) },
  }
}
