// A formula with no jumps, which can be worked out in every lane at once. It's simplified as it's
// built, and a part that's asked for twice is only kept once.

import ./arithmetic

pub table Op | arity: Int {
  input      | 0
  number     | 0
  add        | 2
  subtract   | 2
  multiply   | 2
  divide     | 2
  bit_and    | 2
  bit_or     | 2
  min        | 2
  max        | 2
  swing      | 2
  angle      | 2
  length     | 2
  cos        | 2
  sin        | 2
  if_equal   | 4  // These two compare their first two operands, and choose between the others.
  if_less    | 4
}

// A program's numbers wrap around, so these do.
pub inline fn apply(op: Op, a: i16, b: i16, c: i16 = 0, d: i16 = 0) -> i16 {
  match op {
    :input | :number => a
    :add => a +% b
    :subtract => a -% b
    :multiply => a *% b
    :divide => arithmetic.divide(a, b)
    :bit_and => a & b
    :bit_or => a | b
    :min => min(a, b)
    :max => max(a, b)
    :swing => arithmetic.bearing(b -% a)
    :angle => arithmetic.direction(a, b)
    :length => i16.wrap(arithmetic.length(a, b))
    :cos => arithmetic.cosine(a, b)
    :sin => arithmetic.sine(a, b)
    :if_equal => if a == b { c } else { d }
    :if_less => if a < b { c } else { d }
  }
}

// A node's position in its graph. Its operands all come before it.
pub type Value = u32

// `number` is a number's value, or says which input this is.
pub data Node { op: Op, number: i16 = 0, operands: [Value; 4] = [0; 4] }

pub fn Node.used(self) -> [Value] { @operands[..@op.arity] }

// Says that each node's operands come before it.
pub spec fn are_in_order(nodes: [Node]) -> Bool {
  every i in 0..nodes.size {
    every j in 0..nodes[i].op.arity { nodes[i].operands[j] < i }
  }
}

// Says that `a` equals `b`, or that it's less.
pub data Comparison { is_less: Bool, a: Value, b: Value }

pub spec fn Comparison.is_below(self, size: Int) -> Bool { @a < size and @b < size }

spec fn Comparison.holds_in(self, values: [i16]) -> Bool {
  require @is_below(values.size)

  if @is_less { values[@a] < values[@b] } else { values[@a] == values[@b] }
}

pub type Graph { pub readonly nodes: List<Node> = [], positions: Map<Node, Value> = Map() }
  claim are_in_order(@nodes)
  claim @positions.size == @nodes.size
    and every node, position in @positions { position < @nodes.size and @nodes[position] == node }

// Says that a graph has lost no nodes, and has this one.
pub spec fn Graph.gives(self, value: Value, before: Graph) -> Bool {
  value < @nodes.size and before.nodes.size <= @nodes.size
}

// Says that these are what the nodes come to, for some inputs. Any further values are ignored.
pub spec fn Graph.comes_to(self, values: [i16]) -> Bool {
  @nodes.size <= values.size and every i in 0..@nodes.size { @nodes[i].comes_to(values[i], values) }
}

spec fn Node.comes_to(self, value: i16, values: [i16]) -> Bool {
  (a, b) = (values.get(@operands[0]) else 0, values.get(@operands[1]) else 0)
  (c, d) = (values.get(@operands[2]) else 0, values.get(@operands[3]) else 0)
  match @op {
    :input => true
    :number => value == @number
    :if_equal | :if_less => value == apply(@op, a, b, c, d)
    else => value == apply(@op, a, b)
  }
}

pub fn Graph.new() -> Graph { Graph {} }

pub fn Graph.input(edit self, which: i16) -> Value {
  claim @gives(result, old self)
  claim (old @nodes).is_prefix_of(@nodes)
  claim @nodes[result] == Node { op: :input, number: which }

  @find(Node { op: :input, number: which })
}

pub fn Graph.number(edit self, number: i16) -> Value {
  claim @gives(result, old self)
  claim (old @nodes).is_prefix_of(@nodes)
  claim @nodes[result] == Node { op: :number, number }

  @find(Node { op: :number, number })
}

// Returns the value of an operation that has two operands.
pub fn Graph.work_out(edit self, op: Op, a: Value, b: Value) -> Value {
  proved require op.arity == 2, a < @nodes.size, b < @nodes.size
  claim @gives(result, old self)
  claim (old @nodes).is_prefix_of(@nodes)
  claim every values: [i16] {
    if @comes_to(values) { values[result] == apply(op, values[a], values[b]) }
  }

  match (op, @constant(a), @constant(b)) {
    (_, some(left), some(right)) => @number(apply(op, left, right))
    (:add, some(left), _) => @offset(b, left)
    (:add, _, some(right)) => @offset(a, right)
    (:subtract, _, some(right)) => @offset(a, 0 -% right)
    else => @find(Node { op, operands: [a, b, 0, 0] })
  }
}

// Adds a number to a value. A run of these becomes one addition, so a loop that counts is free.
pub fn Graph.offset(edit self, value: Value, by: i16) -> Value {
  proved require value < @nodes.size
  claim @gives(result, old self)
  claim (old @nodes).is_prefix_of(@nodes)
  claim every values: [i16] {
    if @comes_to(values) { values[result] == values[value] +% by }
  }

  if @constant(value) is some(number) { return @number(number +% by) }

  var base = value, total = by
  node = @nodes[value]
  if node.op == :add and @constant(node.operands[1]) is some(earlier) {
    (base, total) = (node.operands[0], earlier +% by)
  }

  if total == 0 { return base }
  amount = @number(total)
  @find(Node { op: :add, operands: [base, amount, 0, 0] })
}

pub fn Graph.choose(edit self, test: Comparison, if_so: Value, if_not: Value) -> Value {
  proved require test.is_below(@nodes.size), if_so < @nodes.size, if_not < @nodes.size
  claim @gives(result, old self)
  claim (old @nodes).is_prefix_of(@nodes)
  claim every values: [i16] {
    if @comes_to(values) {
      values[result] == values[if test.holds_in(values) { if_so } else { if_not }]
    }
  }

  if if_so == if_not { return if_so }
  if @outcome(test) is some(holds) {
    return if holds { if_so } else { if_not }
  }

  op = if test.is_less { Op.if_less } else { Op.if_equal }

  // A choice inside one with the same test has been made already.
  var operands = [test.a, test.b, if_so, if_not]
  for arm in 2..4 {
    inner = @nodes[operands[arm]]
    if inner.op == op and inner.operands[..2] == operands[..2] {
      operands[arm] = inner.operands[arm]
    }
  }

  if operands[2] == operands[3] { operands[2] } else { @find(Node { op, operands }) }
}

// Returns a comparison's outcome, if that's the same whatever the inputs are.
pub fn Graph.outcome(self, test: Comparison) -> Bool? {
  proved require test.is_below(@nodes.size)
  claim every values: [i16] {
    if @comes_to(values) and result is some(holds) { holds == test.holds_in(values) }
  }

  if test.a == test.b { return not test.is_less }

  a = try @constant(test.a)
  b = try @constant(test.b)
  if test.is_less { a < b } else { a == b }
}

fn Graph.constant(self, value: Value) -> i16? {
  proved require value < @nodes.size

  if @nodes[value].op == :number { @nodes[value].number } else { none }
}

fn Graph.find(edit self, node: Node) -> Value {
  proved require every j in 0..node.op.arity { node.operands[j] < @nodes.size }
  claim @gives(result, old self)
  claim (old @nodes).is_prefix_of(@nodes)
  claim @nodes[result] == node

  position = copy @positions.get_or_insert(node, u32(@nodes.size))
  if position == @nodes.size { @nodes.push(node) }
  position
}

// Returns just the nodes that `results` depend on, and changes `results` to their new positions.
pub fn Graph.pruned(self, edit results: [Value]) -> List<Node> {
  proved require every value in results { value < @nodes.size }
  claim are_in_order(result) and every value in results { value < result.size }

  is_needed = @needed_for(results)
  var kept = List<Node>(), moved_to = List.filled(@nodes.size, u32(0))
  for i, node in @nodes {
    invariant every j in 0..i { not is_needed[j] or moved_to[j] < kept.size }

    if not is_needed[i] { continue }

    var moved = copy node
    for j in 0..node.op.arity { moved.operands[j] = moved_to[node.operands[j]] }

    moved_to[i] = u32(kept.size)
    kept.push(moved)
  }

  for edit value in results { value = moved_to[value] }

  kept
}

fn Graph.needed_for(self, results: [Value]) -> List<Bool> {
  proved require every value in results { value < @nodes.size }
  claim result.size == @nodes.size and every value in results { result[value] }
  claim @has_operands(result, 0)

  var is_needed = List.filled(@nodes.size, false)
  for value in results { is_needed[value] = true }

  for i in reverse 0..@nodes.size {
    invariant @has_operands(is_needed, i) and every value in results { is_needed[value] }

    if not is_needed[i] { continue }
    node = @nodes[i]
    for j in 0..node.op.arity {
      invariant @has_operands(is_needed, i + 1) and every value in results { is_needed[value] }
      invariant every done in 0..j { is_needed[node.operands[done]] }

      is_needed[node.operands[j]] = true
    }
  }

  is_needed
}

// Says that a set of nodes has the operands of those in it, from `first` on.
spec fn Graph.has_operands(self, set: [Bool], first: Int) -> Bool {
  set.size == @nodes.size and every i in max(first, 0)..@nodes.size {
    not set[i] or every j in 0..@nodes[i].op.arity { set[@nodes[i].operands[j]] }
  }
}
