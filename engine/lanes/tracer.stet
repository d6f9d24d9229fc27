// Turns one tick of a program into a formula. It follows every way through the program, going
// around loops until they end or the steps run out, and joins the ways wherever they meet.

import ../machine { max_steps }
import ../program { Cell, Instruction, Operand, Program, cell_count, first_variable }
import ./conditions { Condition, Conditions, Test, always, is_set }
import ./graph { Comparison, Graph, Op, Value }

// The instructions that a program may unroll into. Each way of nesting gets the smaller limit
// first. Beyond the larger one, or in a graph of more nodes, the plain machine would be quicker.
const visit_limits = [8 * max_steps, 24 * max_steps]
const max_nodes = 1 << 17

// A loop inside another can be unrolled in each of the outer one's passes, which suits one that
// ends soon. Or they can take their passes together, which suits one that may use up all the steps.
type Nesting = inner_first | together

pub data Trace {
  cells: [Value; cell_count],  // What each cell holds at the end of the tick.
  remembered: u64,             // A bit for each variable that may be read before it's set.
}

// The steps taken so far are `base + extra`, and lie between `fewest` and `most` in every lane.
data Steps { base: Value, extra: Int = 0, fewest: Int = 0, most: Int = 0 }

// The machine's state in the lanes that have come one way. A lane that's out of steps goes along
// with the others, but what it sets no longer gets from `cells` into `settled`.
data Way {
  condition: Condition,
  cells: [Value; cell_count],
  settled: [Value; cell_count],
  steps: Steps,
  unset: u64,  // A bit for each variable that some of the lanes haven't set yet.
}

type Tracer {
  graph: Graph,
  conditions: Conditions,
  waiting: List<List<Way>>,  // The ways that have reached each instruction, and then the end.
  remembered: u64 = 0,
}

// Returns none if the program's loops are too tangled to be worth unrolling.
pub fn follow(program: Program, edit graph: Graph, cells: [Value; cell_count]) -> Trace? {
  for limit in visit_limits {
    for nesting in Nesting.all {
      if unroll(program.instructions(), nesting, limit, edit graph, cells) is some(found) {
        return found
      }
    }
  }

  none
}

fn unroll(
  instructions: [Instruction],
  nesting: Nesting,
  max_visits: Int,
  edit graph: Graph,
  cells: [Value; cell_count],
) -> Trace? {
  start = Way {
    condition: always,
    cells,
    settled: cells,
    steps: Steps { base: graph.number(0) },
    unset: u64.max_value(),
  }

  var tracer = Tracer {
    graph: replace(edit graph, Graph.new()),
    conditions: Conditions.new(),
    waiting: List.filled(instructions.size + 1, List<Way>()),
  }

  tracer.waiting[0].push(start)
  end = tracer.run(instructions, nesting, max_visits)
  swap(edit graph, edit tracer.graph)
  Trace { cells: (try end).settled, remembered: tracer.remembered }
}

fn Tracer.run(edit self, instructions: [Instruction], nesting: Nesting, max_visits: Int) -> Way? {
  // Ways that jump back wait for the last instruction of their loop, and go around from there.
  var loop_ends = List.filled_by(instructions.size, at => at)
  for at, instruction in instructions {
    if not instruction.is_jump() or instruction.target > at { continue }

    start = Int(instruction.target)
    loop_ends[start..if nesting == :together { at + 1 } else { start + 1 }].fill(at)
  }

  var at = 0, visits = 0
  while at < instructions.size {
    if @gather(at) is some(way) {
      visits += 1
      if visits > max_visits or @graph.nodes.size > max_nodes { return none }
      if way.steps.fewest < max_steps {
        @carry_out(instructions[at], at, way)
      } else {
        @finish(way)
      }
    }

    at = @next_after(at, loop_ends, instructions[at].is_jump())
  }

  @gather(instructions.size)
}

fn Tracer.next_after(self, at: Int, loop_ends: [Int], is_jump: Bool) -> Int {
  if is_jump {
    for start in 0..=at {
      if loop_ends[start] == at and not @waiting[start].is_empty() { return start }
    }
  }

  at + 1
}

// Joins the ways that have reached an instruction. The latest go first, since they parted last.
fn Tracer.gather(edit self, at: Int) -> Way? {
  var joined = try @waiting[at].pop(), others = List<(Test, Way)>()
  while @waiting[at].pop() is some(other) {
    (condition, test) = @conditions.join(edit @graph, joined.condition, other.condition)
    joined.condition = condition
    joined.unset |= other.unset
    @join_steps(edit joined.steps, other.steps, test)
    others.push((test, other))
  }

  if others.is_empty() { return joined }

  for i in Int(Cell.drive)..cell_count {
    joined.cells[i] = @join_values(joined.cells[i], others, way => way.cells[i])
    joined.settled[i] = @join_values(joined.settled[i], others, way => way.settled[i])
  }

  joined
}

fn Tracer.join_steps(edit self, edit steps: Steps, other: Steps, test: Test) {
  other_base = @graph.offset(other.base, i16(other.extra - steps.extra))
  steps.base = test.choose(edit @graph, steps.base, other_base)
  steps.fewest = min(steps.fewest, other.fewest)
  steps.most = max(steps.most, other.most)
}

// Each test fails in its own way, and passes in those before it. Many ways often have just two
// values for a cell. That takes one choice, by a flag that's shared with cells that vary alike.
fn Tracer.join_values(
  edit self,
  start: Value,
  others: [(Test, Way)],
  value_in: fn(Way) -> Value,
) -> Value {
  var first = start, second = start, flag = start, has_first = others[0].0
  for (test, way) in others {
    value = value_in(way)
    if value != first and value != second {
      first = has_first.choose(edit @graph, first, second)
      (second, has_first) = (value, test)
      flag = @flag(test, @graph.number(1), is_first: false)
    } else if first != second {
      flag = @flag(test, flag, is_first: value == first)
      has_first = is_set(edit @graph, flag)
    }
  }

  has_first.choose(edit @graph, first, second)
}

fn Tracer.flag(edit self, test: Test, so_far: Value, is_first: Bool) -> Value {
  latest = @graph.number(i16(Int(is_first)))
  test.choose(edit @graph, so_far, latest)
}

fn Tracer.carry_out(edit self, instruction: Instruction, at: Int, take way: Way) {
  way.steps.extra += 1
  way.steps.fewest += 1
  way.steps.most += 1

  a = @fetch(way, instruction.left)
  b = @fetch(way, instruction.right)
  target = Int(instruction.target)
  equal = Comparison { is_less: false, a, b }
  value = match instruction.operation {
    :end => return @finish(way)
    :jump_if_equal => return @branch(way, equal, target, at + 1)
    :jump_if_unequal => return @branch(way, equal, at + 1, target)
    :jump_if_less => return @branch(way, Comparison { is_less: true, a, b }, target, at + 1)
    :jump_if_at_most =>
      return @branch(way, Comparison { is_less: true, a: b, b: a }, at + 1, target)
    :add => @graph.work_out(:add, a, b)
    :subtract => @graph.work_out(:subtract, a, b)
    :multiply => @graph.work_out(:multiply, a, b)
    :divide => @graph.work_out(:divide, a, b)
    :remainder => @remainder(a, b)
    :bit_and => @graph.work_out(:bit_and, a, b)
    :bit_or => @graph.work_out(:bit_or, a, b)
    :min => @graph.work_out(:min, a, b)
    :max => @graph.work_out(:max, a, b)
    :swing => @graph.work_out(:swing, a, b)
    :angle => @graph.work_out(:angle, a, b)
    :length => @graph.work_out(:length, a, b)
    :cos => @graph.work_out(:cos, a, b)
    :sin => @graph.work_out(:sin, a, b)
  }

  way.cells[target] = value
  way.settled[target] = if way.steps.most <= max_steps {
    value
  } else {
    limit = @graph.number(i16(max_steps - way.steps.extra))
    is_late = Comparison { is_less: true, a: limit, b: way.steps.base }
    @graph.choose(is_late, way.settled[target], value)
  }

  way.unset &= ~variable_bit(target)
  @waiting[at + 1].push(way)
}

fn Tracer.fetch(edit self, way: Way, operand: Operand) -> Value {
  if operand.cell == 0 { return @graph.number(operand.number) }

  @remembered |= way.unset & variable_bit(operand.cell)
  way.cells[operand.cell]
}

fn variable_bit(cell: Int) -> u64 {
  if cell < first_variable { 0 } else { u64(1) << (cell - first_variable) }
}

// A program that takes a remainder often wants the quotient too, and this shares it.
fn Tracer.remainder(edit self, a: Value, b: Value) -> Value {
  zero = @graph.number(0)
  quotient = @graph.work_out(:divide, a, b)
  multiple = @graph.work_out(:multiply, quotient, b)
  rest = @graph.work_out(:subtract, a, multiple)
  @graph.choose(Comparison { is_less: false, a: b, b: zero }, zero, rest)
}

fn Tracer.branch(edit self, take way: Way, comparison: Comparison, if_so: Int, if_not: Int) {
  end = @waiting.size - 1
  if (@graph.outcome(comparison) else @conditions.outcome(way.condition, comparison))
      is some(holds) {
    @waiting[min(if holds { if_so } else { if_not }, end)].push(way)
    return
  }

  (passed, failed) = @conditions.fork(way.condition, comparison)
  @waiting[min(if_so, end)].push(Way { ..way, condition: passed })
  @waiting[min(if_not, end)].push(Way { ..way, condition: failed })
}

fn Tracer.finish(edit self, take way: Way) { @waiting[@waiting.size - 1].push(way) }
