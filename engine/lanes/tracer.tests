import sim

import ../assembler { assemble }
import ../machine
import ./graph { apply }
import ./helpers { any_program, nest, tangle }

// Returns a program's trace when every cell is an input, and the graph that it's in.
fn traced(program: Program, nesting: Nesting? = none) -> (Trace?, Graph) {
  var graph = Graph.new(), inputs = [u32(0); cell_count]
  for i in 0..cell_count { inputs[i] = graph.input(i16(i)) }
  found = match nesting {
    some(chosen) => unroll(program.instructions(), chosen, visit_limits[1], edit graph, inputs)
    none => follow(program, edit graph, inputs)
  }

  (found, graph)
}

fn worked_out(graph: Graph, found: Trace, inputs: [i16; cell_count]) -> List<i16> {
  var values = List<i16>()
  for node in graph.nodes {
    operands = node.used().map(operand => values[operand]) + [0, 0, 0, 0]
    values.push(match node.op {
      :input => inputs[node.number]
      :number => node.number
      else => apply(node.op, operands[0], operands[1], operands[2], operands[3])
    })
  }

  found.cells.map(cell => values[cell])
}

fn any_cells() -> [i16; cell_count] {
  var cells = [i16(0); cell_count]
  spread = [2, 5, 300, 32768][Sim.below(4)]
  for i in 1..first_variable + 4 { cells[i] = i16(Sim.below(2 * spread) - spread) }
  cells
}

test "a formula leaves the cells as the machine does" (size: u8, nesting: Nesting) {
  program = any_program(size % 24)
  (found, graph) = traced(program, nesting)
  formula = found else return
  for _ in 0..4 {
    var cells = any_cells()
    answer = worked_out(graph, formula, cells)
    _ = machine.run(program, edit cells)
    expect answer == cells[..]
  }
}

test "each lane runs out of steps where the machine does" {
  program = assemble("""
    top:
    count = count + 1
    if count < x goto top
    turn = turn + count
    if turn > y goto top
    drive = drive + 1
    goto top
    """)

  (found, graph) = traced(program)
  for x in -1..140 by 7 {
    var cells = [i16(0); cell_count]
    (cells[2], cells[3]) = (i16(x), i16(2000 - 10 * x))
    answer = worked_out(graph, found else panic("it's one loop"), cells)
    _ = machine.run(program, edit cells)
    expect answer == cells[..]
  }
}

test "loops inside each other are unrolled together" (_seed: u8) {
  program = assemble(nest)
  (found, graph) = traced(program)
  var cells = any_cells()
  answer = worked_out(graph, found else panic("it's a short program"), cells)
  _ = machine.run(program, edit cells)
  expect answer == cells[..]
}

// Returns the number of operations that it takes to work out a program's turn.
fn cost(source: Str) -> Int? {
  (found, graph) = traced(assemble(source))
  var results = [(try found).cells[38]]
  graph.pruned(edit results).count(node => node.op.arity > 0)
}

test cost {
  "if x < 0 goto out\nturn = 5\nout:"            => 1
  "spin:\nturn = turn + 1\ngoto spin"            => 1
  "wait:\nif ball_seen == 0 goto wait\nturn = 5" => 1
  "i = 0\nl:\nturn = turn * x\ni = i + 1\nif i < 3 goto l" => 3
  tangle                                         => none
}

test "only a variable that may be read before it's set is remembered" {
  (found, _) = traced(assemble("a = x\nif a < 0 goto out\nb = a\nc = b\nout:\nd = d + c"))
  expect found?.remembered == 0b1100
}
