// Turns one tick of a program into a formula. It follows every way through the program, going
// around loops until they end or the steps run out, and joins the ways wherever they meet.

import ../machine { max_steps }
import ../program { Cell, Instruction, Operand, Program, cell_count, first_variable }
import ./conditions { Condition, Conditions, Test, always, is_set }
import ./graph { Comparison, Graph, Op, Value }

// The instructions that a program may unroll into. Each way of nesting gets the smaller limit
// first. Beyond the larger one, or in a graph of more nodes, the plain machine would be quicker.
const most_visits = 24 * max_steps
const visit_limits: [Visits; 2] = [8 * max_steps, most_visits]
const max_nodes = 1 << 17

type Visits = Int where 0 <= it <= most_visits

// A loop inside another can be unrolled in each of the outer one's passes, which suits one that
// ends soon. Or they can take their passes together, which suits one that may use up all the steps.
type Nesting = inner_first | together

pub data Trace {
  cells: [Value; cell_count],  // What each cell holds at the end of the tick.
  remembered: u64,             // A bit for each variable that may be read before it's set.
}

// The steps taken so far are `base + extra`, and lie between `fewest` and `most` in every lane.
data Steps { base: Value, extra: Visits = 0, fewest: Visits = 0, most: Visits = 0 }

// The machine's state in the lanes that have come one way. A lane that's out of steps goes along
// with the others, but what it sets no longer gets from `cells` into `settled`.
data Way {
  condition: Condition,
  cells: [Value; cell_count],
  settled: [Value; cell_count],
  steps: Steps,
  unset: u64,  // A bit for each variable that some of the lanes haven't set yet.
}

type Tracer {
  graph: Graph,
  conditions: Conditions,
  waiting: List<List<Way>>,  // The ways that have reached each instruction, and then the end.
  remembered: u64 = 0,
  visits: Visits = 0,
}

pub spec fn are_below(cells: [Value; cell_count], size: Int) -> Bool {
  every value in cells { value < size }
}

spec fn Steps.are_within(self, size: Int, visits: Int) -> Bool {
  @base < size and @extra <= visits and @fewest <= visits and @most <= visits
}

// Says that a way names only nodes and conditions that exist, and has taken no more steps than
// there have been visits.
spec fn Tracer.knows(self, way: Way) -> Bool {
  way.is_within(@graph.nodes.size, @conditions.size(), @visits)
}

spec fn Way.is_within(self, size: Int, conditions: Int, visits: Int) -> Bool {
  @condition < conditions
    and @steps.are_within(size, visits)
    and are_below(@cells, size)
    and are_below(@settled, size)
}

spec fn Tracer.is_sound(self) -> Bool {
  @waiting.size > 0 and @conditions.are_below(@graph.nodes.size) and every ways in @waiting {
    every way in ways { @knows(way) }
  }
}

spec fn Tracer.follows(self, before: Tracer) -> Bool {
  @is_sound()
    and @waiting.size == before.waiting.size
    and @graph.nodes.size >= before.graph.nodes.size
    and @conditions.size() >= before.conditions.size()
}

// Returns none if the program's loops are too tangled to be worth unrolling.
pub fn follow(program: Program, edit graph: Graph, cells: [Value; cell_count]) -> Trace? {
  proved require are_below(cells, graph.nodes.size)
  claim terminates
  claim graph.nodes.size >= (old graph).nodes.size
  claim if result is some(found) { are_below(found.cells, graph.nodes.size) }

  for limit in visit_limits {
    for nesting in Nesting.all {
      if unroll(program.instructions(), nesting, limit, edit graph, cells) is some(found) {
        return found
      }
    }
  }

  none
}

fn unroll(
  instructions: [Instruction],
  nesting: Nesting,
  max_visits: Visits,
  edit graph: Graph,
  cells: [Value; cell_count],
) -> Trace? {
  proved require are_below(cells, graph.nodes.size)
  claim graph.nodes.size >= (old graph).nodes.size
  claim if result is some(found) { are_below(found.cells, graph.nodes.size) }

  start = Way {
    condition: always,
    cells,
    settled: cells,
    steps: Steps { base: graph.number(0) },
    unset: u64.max_value(),
  }

  var tracer = Tracer {
    graph: replace(edit graph, Graph.new()),
    conditions: Conditions.new(),
    waiting: List.filled(instructions.size + 1, List<Way>()),
  }

  tracer.send(start, to: 0)
  end = tracer.run(instructions, nesting, max_visits)
  swap(edit graph, edit tracer.graph)
  Trace { cells: (try end).settled, remembered: tracer.remembered }
}

fn Tracer.run(
  edit self,
  instructions: [Instruction],
  nesting: Nesting,
  max_visits: Visits,
) -> Way? {
  proved require @is_sound(), @waiting.size == instructions.size + 1
  claim @graph.nodes.size >= (old @graph).nodes.size
  claim if result is some(way) { @knows(way) }

  // Ways that jump back wait for the last instruction of their loop, and go around from there.
  var loop_ends = List.filled_by(instructions.size, at => at)
  for at, instruction in instructions {
    if not instruction.is_jump() or instruction.target > at { continue }

    start = Int(instruction.target)
    loop_ends[start..if nesting == :together { at + 1 } else { start + 1 }].fill(at)
  }

  // It only goes back to an instruction where a way is waiting, and that takes a visit.
  var at: Size = 0
  while at < instructions.size {
    decreases (
      most_visits - @visits,
      if @waiting[at].is_empty() { instructions.size - at + 1 } else { 0 },
    )

    if not @waiting[at].is_empty() {
      way = try @gather(at)
      if @visits >= max_visits or @graph.nodes.size > max_nodes { return none }
      @visit(instructions[at], at, way)
    }

    at = @next_after(at, loop_ends, instructions[at].is_jump())
  }

  @gather(instructions.size)
}

fn Tracer.next_after(self, at: Size, loop_ends: [Int], is_jump: Bool) -> Size {
  proved require at < loop_ends.size, at < @waiting.size
  claim result == at + 1 or result <= at and not @waiting[result].is_empty()

  if is_jump {
    for start in 0..=at {
      if loop_ends[start] == at and not @waiting[start].is_empty() { return start }
    }
  }

  at + 1
}

// Joins the ways that have reached an instruction. The latest go first, since they parted last.
fn Tracer.gather(edit self, at: Size) -> Way? {
  proved require @is_sound(), at < @waiting.size
  claim @follows(old self)
  claim if result is some(way) { @knows(way) }

  var joined = try @take_way(at), others = List<(Test, Way)>()
  while not @waiting[at].is_empty() {
    decreases @waiting[at].size

    other = try @take_way(at)
    (condition, test) = @conditions.join(edit @graph, joined.condition, other.condition)
    joined.condition = condition
    joined.unset |= other.unset
    joined.steps = join_steps(edit @graph, joined.steps, other.steps, test)
    others.push((test, other))
  }

  if not others.is_empty() { join_cells(edit @graph, edit joined, others) }
  joined
}

fn Tracer.take_way(edit self, at: Size) -> Way? {
  proved require @is_sound(), at < @waiting.size
  claim @follows(old self)
  claim if result is some(way) { @knows(way) and @waiting[at].size < (old @waiting)[at].size }

  @waiting[at].pop()
}

fn Tracer.send(edit self, take way: Way, to: Size) {
  proved require @is_sound(), @knows(way)
  claim @follows(old self)

  // A jump past the last instruction ends the tick.
  @waiting[min(to, @waiting.size - 1)].push(way)
}

spec fn are_choices(others: [(Test, Way)], size: Int) -> Bool {
  every other in others {
    other.0.comparison.is_below(size)
      and are_below(other.1.cells, size)
      and are_below(other.1.settled, size)
  }
}

fn join_steps(edit graph: Graph, steps: Steps, other: Steps, test: Test) -> Steps {
  proved require steps.base < graph.nodes.size,
    other.base < graph.nodes.size,
    test.comparison.is_below(graph.nodes.size)
  claim graph.gives(result.base, old graph)
  claim result.extra == steps.extra
    and result.fewest <= steps.fewest
    and result.most == max(steps.most, other.most)

  other_base = graph.offset(other.base, i16(other.extra - steps.extra))
  Steps {
    base: test.choose(edit graph, steps.base, other_base),
    extra: steps.extra,
    fewest: min(steps.fewest, other.fewest),
    most: max(steps.most, other.most),
  }
}

fn join_cells(edit graph: Graph, edit joined: Way, others: [(Test, Way)]) {
  proved require others.size > 0, are_choices(others, graph.nodes.size)
  proved require are_below(joined.cells, graph.nodes.size),
    are_below(joined.settled, graph.nodes.size)
  claim graph.nodes.size >= (old graph).nodes.size
  claim are_below(joined.cells, graph.nodes.size) and are_below(joined.settled, graph.nodes.size)

  for i in Int(Cell.drive)..cell_count {
    joined.cells[i] = join_values(edit graph, joined.cells[i], others, i, is_settled: false)
    joined.settled[i] = join_values(edit graph, joined.settled[i], others, i, is_settled: true)
  }
}

// Each test fails in its own way, and passes in those before it. Many ways often have just two
// values for a cell. That takes one choice, by a flag that's shared with cells that vary alike.
fn join_values(
  edit graph: Graph,
  start: Value,
  others: [(Test, Way)],
  cell: Int,
  is_settled: Bool,
) -> Value {
  require 0 <= cell < cell_count

  proved require start < graph.nodes.size, others.size > 0, are_choices(others, graph.nodes.size)
  claim graph.gives(result, old graph)

  var first = start, second = start, flag = start, has_first = others[0].0
  for (test, way) in others {
    value = if is_settled { way.settled[cell] } else { way.cells[cell] }
    if value != first and value != second {
      first = has_first.choose(edit graph, first, second)
      (second, has_first) = (value, test)
      one = graph.number(1)
      flag = next_flag(edit graph, test, one, is_first: false)
    } else if first != second {
      flag = next_flag(edit graph, test, flag, is_first: value == first)
      has_first = is_set(edit graph, flag)
    }
  }

  has_first.choose(edit graph, first, second)
}

fn next_flag(edit graph: Graph, test: Test, so_far: Value, is_first: Bool) -> Value {
  proved require so_far < graph.nodes.size, test.comparison.is_below(graph.nodes.size)
  claim graph.gives(result, old graph)

  latest = graph.number(i16(Int(is_first)))
  test.choose(edit graph, so_far, latest)
}

// Takes a way through one instruction, unless all of its lanes are out of steps.
fn Tracer.visit(edit self, instruction: Instruction, at: Size, take way: Way) {
  proved require @is_sound(), @knows(way), @visits < most_visits, at < @waiting.size - 1
  claim @follows(old self) and @visits == old @visits + 1

  @visits += 1
  if way.steps.fewest >= max_steps { return @finish(way) }

  way.steps.extra += 1
  way.steps.fewest += 1
  way.steps.most += 1
  @carry_out(instruction, at, way)
}

fn Tracer.carry_out(edit self, instruction: Instruction, at: Size, take way: Way) {
  proved require @is_sound(), @knows(way), at < @waiting.size - 1
  claim @follows(old self)

  a = @fetch(way, instruction.left)
  b = @fetch(way, instruction.right)
  target = Int(instruction.target)
  equal = Comparison { is_less: false, a, b }
  op: Op = match instruction.operation {
    :end => return @finish(way)
    :jump_if_equal => return @branch(way, equal, target, at + 1)
    :jump_if_unequal => return @branch(way, equal, at + 1, target)
    :jump_if_less => return @branch(way, Comparison { is_less: true, a, b }, target, at + 1)
    :jump_if_at_most =>
      return @branch(way, Comparison { is_less: true, a: b, b: a }, at + 1, target)
    :add => :add
    :subtract => :subtract
    :multiply => :multiply
    :divide | :remainder => :divide
    :bit_and => :bit_and
    :bit_or => :bit_or
    :min => :min
    :max => :max
    :swing => :swing
    :angle => :angle
    :length => :length
    :cos => :cos
    :sin => :sin
  }

  value = if instruction.operation == :remainder {
    remainder(edit @graph, a, b)
  } else {
    @graph.work_out(op, a, b)
  }

  way.store(edit @graph, target, value)
  @send(way, to: at + 1)
}

fn Way.store(edit self, edit graph: Graph, target: Int, value: Value) {
  proved require 0 <= target < cell_count, value < graph.nodes.size, @steps.base < graph.nodes.size
  proved require are_below(@cells, graph.nodes.size), are_below(@settled, graph.nodes.size)
  claim graph.nodes.size >= (old graph).nodes.size
  claim are_below(@cells, graph.nodes.size) and are_below(@settled, graph.nodes.size)

  @cells[target] = value
  @settled[target] = if @steps.most <= max_steps {
    value
  } else {
    limit = graph.number(i16(max_steps - @steps.extra))
    is_late = Comparison { is_less: true, a: limit, b: @steps.base }
    graph.choose(is_late, @settled[target], value)
  }

  @unset &= ~variable_bit(target)
}

fn Tracer.fetch(edit self, way: Way, operand: Operand) -> Value {
  proved require @is_sound(), @knows(way)
  claim @follows(old self) and result < @graph.nodes.size

  if operand.cell == 0 { return @graph.number(operand.number) }

  @remembered |= way.unset & variable_bit(operand.cell)
  way.cells[operand.cell]
}

fn variable_bit(cell: Int) -> u64 {
  require cell < cell_count

  if cell < first_variable { 0 } else { u64(1) << (cell - first_variable) }
}

// A program that takes a remainder often wants the quotient too, and this shares it.
fn remainder(edit graph: Graph, a: Value, b: Value) -> Value {
  proved require a < graph.nodes.size, b < graph.nodes.size
  claim graph.gives(result, old graph)

  zero = graph.number(0)
  quotient = graph.work_out(:divide, a, b)
  multiple = graph.work_out(:multiply, quotient, b)
  rest = graph.work_out(:subtract, a, multiple)
  graph.choose(Comparison { is_less: false, a: b, b: zero }, zero, rest)
}

fn Tracer.branch(edit self, take way: Way, comparison: Comparison, if_so: Size, if_not: Size) {
  proved require @is_sound(), @knows(way), comparison.is_below(@graph.nodes.size)
  claim @follows(old self)

  if (@graph.outcome(comparison) else @conditions.outcome(way.condition, comparison))
      is some(holds) {
    return @send(way, to: if holds { if_so } else { if_not })
  }

  (passed, failed) = @conditions.fork(way.condition, comparison)
  @send(Way { ..way, condition: passed }, to: if_so)
  @send(Way { ..way, condition: failed }, to: if_not)
}

inline fn Tracer.finish(edit self, take way: Way) {
  proved require @is_sound(), @knows(way)
  claim @follows(old self)

  @send(way, to: @waiting.size - 1)
}
