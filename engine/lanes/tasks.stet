// Rewrites formulas so that they load as few rows as they can, since that's most of what a simple
// operation costs. A number goes into the operation that uses it, and a comparison, or any value
// that's chosen from 0 and 1, becomes a mask with a bit for each lane.

import ./graph { Node, Op, Value, are_in_order }

// The results are positions among the nodes.
pub data Formula { nodes: List<Node>, results: List<Value> }

pub spec fn Formula.is_sound(self) -> Bool {
  are_in_order(@nodes) and every result in @results { result < @nodes.size }
}

pub type Kind =
  // These make a row.
  | input
  | number
  | pair(Op)
  | with_number(Op)
  | choice          // A mask, the row for its lanes, and the row for the others.
  | number_inside   // A mask, whose lanes get the number, and the row for the others.
  | number_outside  // A mask, and the row for its lanes. The others get the number.
  // These make a mask.
  | all_or_none     // It has every lane, unless the number is 0.
  | compare(Op)
  | compare_number(Op)
  | mask_choice  // A mask, the mask for its lanes, and the mask for the others.

pub inline fn Kind.makes_mask(self) -> Bool {
  self is :all_or_none | :compare(_) | :compare_number(_) | :mask_choice
}

// Says that a plan has code for this kind of task.
pub spec fn Kind.is_step(self) -> Bool {
  match self {
    :input => false
    :pair(op) => op.arity == 2
    :with_number(op) => op is :add | :multiply | :divide | :bit_and | :min | :max
    :compare(op) | :compare_number(op) => op.arity == 4
    else => true
  }
}

pub data Task { kind: Kind, operands: [Size; 3] = [0; 3], number: i16 = 0 }

// Returns how many of a task's operands are used.
pub inline fn Kind.arity(self) -> Int {
  match self {
    :input | :number | :all_or_none => 0
    :with_number(_) | :compare_number(_) => 1
    :pair(_) | :number_inside | :number_outside | :compare(_) => 2
    :choice | :mask_choice => 3
  }
}

// A task's operands come before it.
spec fn Task.is_sound(self, position: Int) -> Bool {
  (@kind == :input or @kind.is_step()) and every j in 0..@kind.arity() { @operands[j] < position }
}

pub spec fn are_sound(tasks: [Task]) -> Bool {
  every i in 0..tasks.size { tasks[i].is_sound(i) }
}

pub type Tasks { pub readonly list: List<Task> = [], shared: Map<Task, Size> = Map() }
  claim are_sound(@list) and every _, position in @shared { position < @list.size }

pub fn Tasks.new() -> Tasks { Tasks {} }

// It's 1 in a mask's lanes and 0 in the others, or the other way around.
data Flag { mask: Size, is_inverted: Bool = false }

fn Flag.inverse(self) -> Flag { Flag { mask: @mask, is_inverted: not @is_inverted } }

// What a node has become.
type Term = row(Size) | number(i16) | flag(Flag)

fn Term.is_bit(self) -> Bool { self is :flag(_) | :number(0) | :number(1) }

spec fn Tasks.has(self, term: Term) -> Bool {
  match term {
    :row(position) => position < @list.size
    :number(_) => true
    :flag(flag) => flag.mask < @list.size
  }
}

// Returns the position of the task that makes each node's row. Every input and result has one.
pub fn Tasks.add(edit self, formula: Formula) -> List<Size?> {
  proved require formula.is_sound()
  claim @list.size >= (old @list).size and result.size == formula.nodes.size
  claim every row in result {
    if row is some(position) { position < @list.size }
  }

  claim every node in formula.results { result[node] is not none }

  var terms = List<Term>()
  for node in formula.nodes {
    terms.push(match node.op {
      :input => :row(@push(Task { kind: :input }))
      :number => :number(node.number)
      :if_equal | :if_less => {
        test = @compare(node.op, terms[node.operands[0]], terms[node.operands[1]])
        @choose(test, terms[node.operands[2]], terms[node.operands[3]])
      }
      else => @work_out(node.op, terms[node.operands[0]], terms[node.operands[1]])
    })
  }

  for i, node in formula.results {
    invariant @list.size >= (old @list).size and every term in terms { @has(term) }
    invariant every done in 0..i { terms[formula.results[done]] is :row(_) }

    terms[node] = :row(@row(terms[node]))
  }

  terms.map(term => if term is :row(position) { position } else { none })
}

fn Tasks.work_out(edit self, op: Op, a: Term, b: Term) -> Term {
  proved require op.arity == 2, @has(a), @has(b)
  claim @list.size >= (old @list).size and @has(result)

  if op == :bit_or and a is :flag(flag) and b.is_bit() { return @choose(flag, :number(1), b) }

  left = @row(a)
  if b is :number(number) and op is :add | :multiply | :divide | :bit_and | :min | :max {
    return :row(@push(Task { kind: :with_number(op), operands: [left, 0, 0], number }))
  }

  right = @row(b)
  :row(@push(Task { kind: :pair(op), operands: [left, right, 0] }))
}

fn Tasks.compare(edit self, op: Op, a: Term, b: Term) -> Flag {
  proved require op.arity == 4, @has(a), @has(b)
  claim @list.size >= (old @list).size and result.mask < @list.size

  match (op, a, b) {
    (:if_equal, :flag(flag), :number(0)) => flag.inverse()
    (_, _, :number(number)) => @compare_number(op, a, number)
    (:if_less, :number(number), _) if number < i16.max_value() =>
      @compare_number(op, b, number + 1).inverse()
    else => {
      operands = [@row(a), @row(b), 0]
      Flag { mask: @share(Task { kind: :compare(op), operands }) }
    }
  }
}

fn Tasks.compare_number(edit self, op: Op, a: Term, number: i16) -> Flag {
  proved require op.arity == 4, @has(a)
  claim @list.size >= (old @list).size and result.mask < @list.size

  operands = [@row(a), 0, 0]
  Flag { mask: @share(Task { kind: :compare_number(op), operands, number }) }
}

fn Tasks.choose(edit self, test: Flag, if_so: Term, if_not: Term) -> Term {
  proved require test.mask < @list.size, @has(if_so), @has(if_not)
  claim @list.size >= (old @list).size and @has(result)

  (inside, outside) = if test.is_inverted { (if_not, if_so) } else { (if_so, if_not) }
  mask = test.mask
  match (inside, outside) {
    (:number(1), :number(0)) => :flag(Flag { mask })
    (:number(0), :number(1)) => :flag(Flag { mask, is_inverted: true })
    _ if inside.is_bit() and outside.is_bit() => {
      // If one side is inverted, it's cheaper to invert both, and the answer.
      is_inverted = inside is :flag(Flag { is_inverted: true, .. })
        or outside is :flag(Flag { is_inverted: true, .. })
      operands = [mask, @mask(inside, is_inverted), @mask(outside, is_inverted)]
      :flag(Flag { mask: @share(Task { kind: :mask_choice, operands }), is_inverted })
    }
    else => :row(@choose_row(mask, inside, outside))
  }
}

fn Tasks.choose_row(edit self, mask: Size, inside: Term, outside: Term) -> Size {
  proved require mask < @list.size, @has(inside), @has(outside)
  claim @list.size >= (old @list).size and result < @list.size

  task = match (inside, outside) {
    (_, :number(number)) => Task {
      kind: :number_outside,
      operands: [mask, @row(inside), 0],
      number,
    }
    (:number(number), _) => Task {
      kind: :number_inside,
      operands: [mask, @row(outside), 0],
      number,
    }
    else => Task { kind: :choice, operands: [mask, @row(inside), @row(outside)] }
  }

  @share(task)
}

fn Tasks.row(edit self, term: Term) -> Size {
  proved require @has(term)
  claim @list.size >= (old @list).size and result < @list.size

  match term {
    :row(position) => position
    :number(number) => @share(Task { kind: :number, number })
    :flag(flag) => {
      operands = [flag.mask, @share(Task { kind: :number, number: 1 }), 0]
      @share(Task {
        kind: if flag.is_inverted { :number_inside } else { :number_outside },
        operands,
      })
    }
  }
}

// Returns the mask of the lanes where a bit is 1, or if `is_inverted`, where it's 0.
fn Tasks.mask(edit self, bit: Term, is_inverted: Bool) -> Size {
  proved require @has(bit)
  claim @list.size >= (old @list).size and result < @list.size

  :flag(flag) = bit else return @all_or_none(has_all: (bit == :number(1)) != is_inverted)
  if flag.is_inverted == is_inverted { return flag.mask }

  operands = [flag.mask, @all_or_none(has_all: false), @all_or_none(has_all: true)]
  @share(Task { kind: :mask_choice, operands })
}

fn Tasks.all_or_none(edit self, has_all: Bool) -> Size {
  claim @list.size >= (old @list).size and result < @list.size

  @share(Task { kind: :all_or_none, number: i16(Int(has_all)) })
}

fn Tasks.share(edit self, task: Task) -> Size {
  proved require task.is_sound(@list.size)
  claim @list.size >= (old @list).size and result < @list.size

  position = copy @shared.get_or_insert(task, @list.size)
  if position == @list.size { @list.push(task) }
  position
}

fn Tasks.push(edit self, task: Task) -> Size {
  proved require task.is_sound(@list.size)
  claim @list.size >= (old @list).size and result < @list.size

  @list.push(task)
  @list.size - 1
}
