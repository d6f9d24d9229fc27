// Keeps track of which lanes take which way through a program, so that their values can be put
// together again where the ways meet.

import ./graph { Comparison, Graph, Value }

// A set of lanes, given by its position in a `Conditions`.
pub type Condition = Size

pub const always: Condition = 0

// Holds in the lanes where a comparison has this outcome.
pub data Test { comparison: Comparison, outcome: Bool }

pub fn Test.choose(self, edit graph: Graph, if_so: Value, if_not: Value) -> Value {
  proved require @comparison.is_below(graph.nodes.size),
    if_so < graph.nodes.size,
    if_not < graph.nodes.size
  claim graph.gives(result, old graph)

  if @outcome {
    graph.choose(@comparison, if_so, if_not)
  } else {
    graph.choose(@comparison, if_not, if_so)
  }
}

// Those of the parent's lanes that pass a test. They're one side of a fork, or else a union.
// `gap` is the number of conditions between the parent and this one.
data Subset { gap: Size, test: Test, is_fork: Bool }

// A tree, in which a parent comes before its children. Nothing looks at the root's test.
pub type Conditions { subsets: List<Subset> }
  claim @subsets.size > 0

// The root counts as its own parent.
inline fn Conditions.parent(self, condition: Condition) -> Condition {
  max(condition - 1 - @subsets[condition].gap, always)
}

inline fn Conditions.add(edit self, parent: Condition, test: Test, is_fork: Bool) -> Condition {
  proved require parent < @size()

  @subsets.push(Subset { gap: @subsets.size - 1 - parent, test, is_fork })
  @subsets.size - 1
}

pub spec fn Conditions.size(self) -> Int { @subsets.size }

// Says that every test is of nodes in a graph of this size.
pub spec fn Conditions.are_below(self, size: Int) -> Bool {
  every subset in @subsets { subset.test.comparison.is_below(size) }
}

pub fn Conditions.new() -> Conditions {
  claim result.are_below(1) and result.size() == 1

  test = Test { comparison: Comparison { is_less: false, a: 0, b: 0 }, outcome: true }
  Conditions { subsets: [Subset { gap: 0, test, is_fork: false }] }
}

// Returns a comparison's outcome, if it has been made on the way to `condition`.
pub fn Conditions.outcome(self, condition: Condition, comparison: Comparison) -> Bool? {
  proved require condition < @size()

  var at = condition
  while at != always {
    decreases at

    if @subsets[at].test.comparison == comparison { return @subsets[at].test.outcome }
    at = @parent(at)
  }

  none
}

// Splits a condition into the lanes where a comparison holds, and those where it doesn't.
pub fn Conditions.fork(
  edit self,
  parent: Condition,
  comparison: Comparison,
) -> (Condition, Condition) {
  proved require parent < @size()
  claim result.0 < @size() and result.1 < @size() and @size() >= (old self).size()
  claim every size: Size {
    if (old self).are_below(size) and comparison.is_below(size) { @are_below(size) }
  }

  passed = @add(parent, Test { comparison, outcome: true }, is_fork: true)
  (passed, @add(parent, Test { comparison, outcome: false }, is_fork: true))
}

// Returns the union of two conditions that share no lane, and a test that passes in the first and
// fails in the second. Where it can, that's a comparison which the program made itself.
pub fn Conditions.join(
  edit self,
  edit graph: Graph,
  a: Condition,
  b: Condition,
) -> (Condition, Test) {
  proved require a < @size(), b < @size(), @are_below(graph.nodes.size)
  claim @are_below(graph.nodes.size)
    and @size() >= (old self).size()
    and graph.nodes.size >= (old graph).nodes.size
  claim result.0 < @size() and result.1.comparison.is_below(graph.nodes.size)

  var top_a = a, top_b = b
  while @parent(top_a) != @parent(top_b) {
    invariant top_a < @size() and top_b < @size()
    decreases top_a + top_b

    if @parent(top_a) > @parent(top_b) { top_a = @parent(top_a) } else { top_b = @parent(top_b) }
  }

  parent = @parent(top_a)
  are_opposite = @subsets[top_a].is_fork and @subsets[top_b].is_fork
  if are_opposite and a == top_a and b == top_b { return (parent, @subsets[a].test) }

  in_a = @indicator(edit graph, a, within: parent)
  in_b = @indicator(edit graph, b, within: parent)
  test = if are_opposite or a == top_a {
    @subsets[top_a].test
  } else if b == top_b {
    Test { ..@subsets[b].test, outcome: not @subsets[b].test.outcome }
  } else {
    is_set(edit graph, in_a)
  }

  in_either = graph.work_out(:bit_or, in_a, in_b)
  (@add(parent, is_set(edit graph, in_either), is_fork: false), test)
}

// Returns a value that's 1 in a condition's lanes, and 0 in the other lanes of an ancestor.
fn Conditions.indicator(self, edit graph: Graph, condition: Condition, within: Condition) -> Value {
  proved require condition < @size(), @are_below(graph.nodes.size)
  claim graph.gives(result, old graph)

  zero = graph.number(0)
  var value = graph.number(1), at = condition
  while at > within {
    decreases at

    value = @subsets[at].test.choose(edit graph, value, zero)
    at = @parent(at)
  }

  value
}

pub fn is_set(edit graph: Graph, indicator: Value) -> Test {
  proved require indicator < graph.nodes.size
  claim result.comparison.is_below(graph.nodes.size) and graph.nodes.size >= (old graph).nodes.size

  comparison = Comparison { is_less: false, a: indicator, b: graph.number(0) }
  Test { comparison, outcome: false }
}
