// Rewrites formulas so that they load as few rows as they can, since that's most of what a simple
// operation costs. A number goes into the operation that uses it, and doesn't need a row.

import ./graph { Node, Op }

// The results are positions among the nodes.
pub data Formula { nodes: List<Node>, results: List<u32> }

// A comparison that's used as a `pair` gives 1 or 0. A `choice` takes its second operand where the
// first is in a range, and otherwise its third, which a `choice_or_number` has as its number.
pub type Kind = input | number | pair(Op) | with_number(Op) | choice | choice_or_number

// The numbers from `low` to `low + span`, going around from 32767 to -32768.
pub data Range { low: i16 = 0, span: u16 = 0 }

pub inline fn Range.has(self, n: i16) -> Bool { u16.wrap(n -% @low) <= @span }

fn Range.complement(self) -> Range {
  Range { low: @low +% i16.wrap(@span) +% 1, span: u16.max_value() - 1 - @span }
}

pub data Task { kind: Kind, operands: [u32; 3] = [0; 3], number: i16 = 0, range: Range = Range {} }

pub fn Task.used(self) -> [u32] {
  count = match @kind {
    :input | :number => 0
    :with_number(_) => 1
    :pair(_) | :choice_or_number => 2
    :choice => 3
  }

  @operands[..count]
}

// A task's operands come before it. No node takes more than two tasks.
pub type Tasks { pub readonly list: List<Task> = [], shared: Map<Task, u32> = Map() }

pub fn Tasks.new() -> Tasks { Tasks {} }

// What a node has become.
type Term = task(u32) | number(i16)

// Returns the position of each node's task. Every input and every result has one.
pub fn Tasks.add(edit self, formula: Formula) -> List<u32?> {
  var terms = List<Term>()
  for node in formula.nodes {
    terms.push(match node.op {
      :input => :task(@push(Task { kind: :input }))
      :number => :number(node.number)
      :if_equal | :if_less => @add_choice(node.op, node.operands.map(operand => terms[operand]))
      else => :task(@add_pair(node.op, terms[node.operands[0]], terms[node.operands[1]]))
    })
  }

  for result in formula.results { terms[result] = :task(@row(terms[result])) }
  terms.map(term => if term is :task(position) { position } else { none })
}

fn Tasks.add_pair(edit self, op: Op, a: Term, b: Term) -> u32 {
  left = @row(a)
  if b is :number(number) and op is :add | :multiply | :divide | :bit_and | :min | :max {
    return @push(Task { kind: :with_number(op), operands: [left, 0, 0], number })
  }

  right = @row(b)
  @push(Task { kind: :pair(op), operands: [left, right, 0] })
}

fn Tasks.add_choice(edit self, op: Op, terms: [Term]) -> Term {
  (subject, range) = match (op, terms[0], terms[1]) {
    (:if_equal, :task(a), :number(low)) | (:if_equal, :number(low), :task(a)) => (a, Range { low })
    (:if_less, :task(a), :number(end)) if end > i16.min_value() =>
      (a, Range { low: i16.min_value(), span: u16(Int(end) - 1 - i16.min_value()) })
    (:if_less, :number(start), :task(b)) if start < i16.max_value() =>
      (b, Range { low: start + 1, span: u16(Int(i16.max_value()) - 1 - start) })
    (_, a, b) => {
      operands = [@row(a), @row(b), 0]
      (@share(Task { kind: :pair(op), operands }), Range { low: 1 })
    }
  }

  task = match (terms[2], terms[3]) {
    (inside, :number(number)) => Task {
      kind: :choice_or_number,
      operands: [subject, @row(inside), 0],
      number,
      range,
    }
    (:number(number), :task(outside)) => Task {
      kind: :choice_or_number,
      operands: [subject, outside, 0],
      number,
      range: range.complement(),
    }
    (:task(inside), :task(outside)) => Task {
      kind: :choice,
      operands: [subject, inside, outside],
      range,
    }
  }

  :task(@push(task))
}

fn Tasks.row(edit self, term: Term) -> u32 {
  match term {
    :task(position) => position
    :number(number) => @share(Task { kind: :number, number })
  }
}

fn Tasks.share(edit self, task: Task) -> u32 {
  position = copy @shared.get_or_insert(task, u32(@list.size))
  if position == @list.size { @list.push(task) }
  position
}

fn Tasks.push(edit self, task: Task) -> u32 {
  @list.push(task)
  u32(@list.size - 1)
}
