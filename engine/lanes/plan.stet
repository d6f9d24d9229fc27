// Works out several formulas in every lane. Their nodes are put in an order that has long runs of
// the same operation, so that choosing the operation costs little, and the steps of a run overlap.

import ./graph { Node, Op, apply }
import ./rows { Row, lane_count, per_lane }

pub const slot_count = 2048

// A row of the workspace. Slots are reused as soon as they can be, to stay in the fastest cache.
pub type Slot = u16 where it < slot_count
pub type Workspace = [Row; slot_count]

// No plan uses this slot, so what nobody reads can be put there without a test.
pub const spare_slot: Slot = 0

// The results are positions among the nodes.
pub data Formula { nodes: List<Node>, results: List<u32> }

data Step { target: Slot, operands: [Slot; 4] }
data Run { op: Op, start: u32, end: u32 }

pub type Plan { numbers: List<(Slot, i16)> = [], steps: List<Step> = [], runs: List<Run> = [] }

// The caller has put the inputs in their slots, and finds the results in theirs afterward.
pub simd fn Plan.carry_out(self, edit rows: Workspace) {
  for (slot, number) in @numbers { rows[slot] = [number; lane_count] }
  for run in @runs {
    steps = @steps[run.start..run.end]
    match run.op {
      :input | :number => {}
      :add => repeat(:add, steps, edit rows)
      :subtract => repeat(:subtract, steps, edit rows)
      :multiply => repeat(:multiply, steps, edit rows)
      :divide => repeat(:divide, steps, edit rows)
      :bit_and => repeat(:bit_and, steps, edit rows)
      :bit_or => repeat(:bit_or, steps, edit rows)
      :min => repeat(:min, steps, edit rows)
      :max => repeat(:max, steps, edit rows)
      :swing => repeat(:swing, steps, edit rows)
      :angle => repeat(:angle, steps, edit rows)
      :length => repeat(:length, steps, edit rows)
      :cos => repeat(:cos, steps, edit rows)
      :sin => repeat(:sin, steps, edit rows)
      :if_equal => repeat(:if_equal, steps, edit rows)
      :if_less => repeat(:if_less, steps, edit rows)
    }
  }
}

// Each call is compiled for its own `op`.
inline fn repeat(op: Op, steps: [Step], edit rows: Workspace) {
  for step in steps {
    a = copy rows[step.operands[0]]
    b = copy rows[step.operands[1]]
    c = copy rows[step.operands[2]]
    d = copy rows[step.operands[3]]
    rows[step.target] = per_lane(k => apply(op, a[k], b[k], c[k], d[k]))
  }
}

// Returns a plan, and the slot of each node of each formula, or none if the workspace is too small.
pub fn plan(formulas: [Formula]) -> (Plan, List<List<Slot>>)? {
  var nodes = List<Node>(), numbers = Map<i16, u32>(), results = List<u32>()
  var positions = List<List<u32>>()
  for formula in formulas {
    var moved_to = List<u32>()
    for node in formula.nodes {
      next = u32(nodes.size)
      position = if node.op == :number {
        copy numbers.get_or_insert(node.number, next)
      } else {
        next
      }

      moved_to.push(position)
      if position != next { continue }

      nodes.push(node)
      for j, operand in node.used() { nodes[next].operands[j] = moved_to[operand] }
    }

    for result in formula.results { results.push(moved_to[result]) }
    positions.push(moved_to)
  }

  (planned, slots) = try assign_slots(nodes, in_runs(nodes), results)
  (planned, positions.map(moved_to => moved_to.map(position => slots[position])))
}

// Returns the positions of the nodes in the order to work them out. Each run has the operation that
// the longest chain is waiting for, and takes along all the others of its kind that are ready.
fn in_runs(nodes: [Node]) -> List<Int> {
  var heights = List.filled(nodes.size, 1), users = List.filled(nodes.size, List<Int>())
  for i, node in reverse nodes {
    for operand in node.used() {
      heights[operand] = max(heights[operand], heights[i] + 1)
      users[operand].push(i)
    }
  }

  var ready = List.filled(Op.all.size, List<Int>()), urgency = List.filled(Op.all.size, 0)
  var missing = nodes.map(node => node.op.arity), order = List<Int>()
  for i, node in nodes {
    if node.op.arity == 0 { ready[Int(node.op)].push(i) }
  }

  // These two come first, since they're in their slots before the first step.
  urgency[Int(Op.input)] = Int.max_value()
  urgency[Int(Op.number)] = Int.max_value()
  while order.size < nodes.size {
    op = urgency.find_max_by(height => height) else panic("there are operations")
    urgency[op] = 0
    for i in replace(edit ready[op], []) {
      order.push(i)
      for user in users[i] {
        missing[user] -= 1
        if missing[user] == 0 {
          kind = Int(nodes[user].op)
          ready[kind].push(user)
          urgency[kind] = max(urgency[kind], heights[user])
        }
      }
    }
  }

  order
}

fn assign_slots(nodes: [Node], order: [Int], results: [u32]) -> (Plan, List<Slot>)? {
  var uses = List.filled(nodes.size, 0)
  for result in results { uses[result] += 1 }
  for node in nodes {
    for operand in node.used() { uses[operand] += 1 }
  }

  var planned = Plan {}, slots = List.filled(nodes.size, spare_slot)
  var free = List.filled_by(slot_count - 1, i => Slot(slot_count - 1 - i))
  for i in order {
    node = nodes[i]
    var operands = [spare_slot; 4]
    for j, operand in node.used() {
      operands[j] = slots[operand]
      uses[operand] -= 1
      if uses[operand] == 0 { free.push(slots[operand]) }
    }

    slots[i] = try free.pop()
    match node.op {
      :input => {}
      :number => planned.numbers.push((slots[i], node.number))
      else => planned.add(node.op, Step { target: slots[i], operands })
    }
  }

  (planned, slots)
}

fn Plan.add(edit self, op: Op, step: Step) {
  start = u32(@steps.size)
  if @runs.last()?.op != op { @runs.push(Run { op, start, end: start }) }
  @steps.push(step)
  @runs[@runs.size - 1].end += 1
}
