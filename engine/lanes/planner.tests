import sim

import ./graph { Node, Op, apply }
import ./rows { lane_count, per_lane }

// Returns a formula whose first three nodes are its inputs, with a few results from anywhere.
fn any_formula(size: Int) -> Formula {
  var nodes = List.filled_by(3, i => Node { op: :input, number: i16(i) })
  for _ in 0..size {
    op = if Sim.below(2) == 0 {
      sim.one_of([Op.number, :if_equal, :if_less])
    } else {
      Op.all[1 + Sim.below(Op.all.size - 1)]
    }

    var node = Node { op, number: sim.one_of([i16(0), 0, 0, 1, 1, -1, 2, -2, 50, 32767, -32768]) }
    for edit operand in node.operands { operand = u32(Sim.below(nodes.size)) }
    nodes.push(node)
  }

  Formula { nodes, results: List.filled_by(4, _ => u32(Sim.below(nodes.size))) }
}

fn input_in(lane: Int, formula: Int, which: Int) -> i16 { i16((lane - 9) * (50 * which + formula)) }

test "a plan gives each formula's results in each lane" (sizes: [u8; 3]) {
  formulas = sizes.map(size => any_formula(size % 40))
  (planned, slots) = plan(formulas.map(formula => formula)) else panic("these are small")
  var rows = List.filled(slot_count, [i16(0); lane_count])
  for f in 0..3 {
    for i in 0..3 { rows[slots[f][i]] = per_lane(k => input_in(k, f, i)) }
  }

  var masks = List.filled(slot_count, u32(0))
  planned.carry_out(edit rows, edit masks)
  for f, formula in formulas {
    for k in 0..lane_count {
      var values = List.filled_by(3, i => input_in(k, f, i))
      for node in formula.nodes[3..] {
        v = node.operands.map(operand => values[operand])
        first = if node.op == :number { node.number } else { v[0] }
        values.push(apply(node.op, first, v[1], v[2], v[3]))
      }

      for result in formula.results { expect rows[slots[f][result]][k] == values[result] }
    }
  }
}

// Returns a formula that adds each of some inputs to itself, and then multiplies that by itself.
fn doubled_and_squared(count: Int) -> Formula {
  var formula = Formula { nodes: [], results: [] }
  for i in 0..count {
    at = u32(3 * i)
    formula.nodes.push(Node { op: :input })
    formula.nodes.push(Node { op: :add, operands: [at; 4] })
    formula.nodes.push(Node { op: :multiply, operands: [at + 1; 4] })
    formula.results.push(at + 2)
  }

  formula
}

test "like operations share a run, and slots are reused" {
  (planned, _) = plan([doubled_and_squared(1000), doubled_and_squared(1047)]) else {
    panic("these just fit")
  }

  expect planned.runs.map(run => run.kind) == [:pair(:add), :pair(:multiply)]
}

expect plan([doubled_and_squared(slot_count)]) is none
