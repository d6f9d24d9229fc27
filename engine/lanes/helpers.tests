import sim

import ../assembler { assemble }
import ../program { Cell, Program }

const variables = ["a", "b", "c", "d"]
const orders = ["drive", "turn", "look", "kick", "say"]

fn any_operand() -> Text {
  match Sim.below(8) {
    0 | 1 => "{Sim.below(9) - 4}"
    2 => "{sim.one_of([-32768, 32767, 256, 100, -100, 60, 12])}"
    3 | 4 => copy Cell.all[Sim.below(Cell.all.size)].name
    else => copy variables[Sim.below(variables.size)]
  }
}

fn any_assignment() -> Text {
  name = if Sim.below(3) == 0 { orders[Sim.below(5)] } else { variables[Sim.below(4)] }
  (a, b) = (any_operand(), any_operand())
  function = sim.one_of(["min", "max", "swing", "angle", "length", "cos", "sin"])
  match Sim.below(4) {
    0 => "{name} = {name} + {b}"
    1 => "{name} = {function}({a}, {b})"
    else => "{name} = {a} {sim.one_of(["+", "-", "*", "/", "%", "&", "|"])} {b}"
  }
}

// Returns a program of any instructions. About one jump in four goes anywhere, and so may loop.
pub fn any_program(size: Int) -> Program {
  var source = ""
  for at in 0..size {
    target = if Sim.below(4) == 0 { Sim.below(size) } else { at + 1 + Sim.below(size - at) }
    sign = sim.one_of(["==", "!=", "<", "<=", ">", ">="])
    line = match Sim.below(24) {
      0 => "end"
      1 => "goto line{target}"
      2..=7 => "if {any_operand()} {sign} {any_operand()} goto line{target}"
      else => any_assignment()
    }

    source.add("line{at}:\n{line}\n")
  }

  source.add("line{size}:\nend\na = 0\nb = 0\nc = 0\nd = 0")
  trace(source)
  assemble(source)
}

// Three loops inside each other, none of which can be counted in advance.
pub const nest = """
  outer:
  a = a + x
  middle:
  b = b + a
  inner:
  turn = turn + b
  if turn < y goto inner
  if b < heading goto middle
  drive = b
  if a != 0 goto outer
  """

// The same inside a long loop, which is too much to unroll.
pub const tangle = "top:\n" + nest + "\nlook = look * a\n".repeat(100) + "goto top"
