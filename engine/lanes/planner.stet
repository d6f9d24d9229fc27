// Puts several formulas' tasks in an order that has long runs of the same kind, so that choosing
// the code costs little and the steps of a run overlap, and gives each task a slot.

import ./graph { Op }
import ./plan { Plan, Slot, Step, slot_count, spare_slot }
import ./tasks { Formula, Kind, Task, Tasks, are_sound }

// Returns a plan, and the slots of each formula's inputs and results, by node. Returns none if the
// workspace is too small.
pub fn plan(formulas: [read Formula]) -> (Plan, List<List<Slot>>)? {
  proved require every formula in formulas { formula.is_sound() }
  claim terminates
  claim if result is some((_, slots)) {
    slots.size == formulas.size
      and every i in 0..slots.size { slots[i].size == formulas[i].nodes.size }
  }

  var tasks = Tasks.new(), positions = List<List<Size?>>(), results = List<Size>()
  for i, formula in formulas {
    invariant positions.size == i and are_below(results, tasks.list.size)
    invariant every done in 0..i {
      positions[done].size == formulas[done].nodes.size
        and are_rows(positions[done], tasks.list.size)
    }

    rows = tasks.add(formula)
    for node in formula.results { results.push(rows[node] else never) }

    positions.push(rows)
  }

  (planned, slots) = try assign_slots(tasks.list, try in_runs(tasks.list), results)
  (planned, positions.map(rows => rows.map(row => row.map(i => slots[i]) else spare_slot)))
}

spec fn are_below(positions: [Size], size: Int) -> Bool {
  every position in positions { position < size }
}

spec fn are_rows(rows: [Size?], size: Int) -> Bool {
  every row in rows {
    if row is some(position) { position < size }
  }
}

// Says whether the workspace is large enough for a formula by itself.
pub fn fits(formula: Formula) -> Bool {
  proved require formula.is_sound()

  var tasks = Tasks.new()
  _ = tasks.add(formula)
  tasks.list.size < slot_count or plan([formula]) is not none
}

// The tasks of one kind that are ready, and the longest chain that's waiting for any of them.
data Queue { ready: List<Size> = [], urgency: Int = 0 }

const op_count = Op.all.size
const queue_count = 7 + 4 * op_count

// The kinds that have no operands come first, in the order to do them.
fn queue_of(kind: Kind) -> Int {
  claim 0 <= result < queue_count

  match kind {
    :input => 0
    :number => 1
    :all_or_none => 2
    :choice => 3
    :number_inside => 4
    :number_outside => 5
    :mask_choice => 6
    :compare_number(op) => 7 + Int(op)
    :compare(op) => 7 + op_count + Int(op)
    :with_number(op) => 7 + 2 * op_count + Int(op)
    :pair(op) => 7 + 3 * op_count + Int(op)
  }
}

// A use of a task is 3 * user + operand. Each task has a first use, and each use has a gap before
// the next one of the same task, which is past the end if there are no more. A task's height is the
// longest chain of tasks that waits for it.
type Uses { first: List<Size>, gaps: List<Size>, heights: List<Int> }
  claim @heights.size == @first.size and @gaps.size == 3 * @first.size

fn Uses.of(tasks: [Task]) -> Uses {
  proved require are_sound(tasks)
  claim result.first.size == tasks.size

  var heights = List.filled(tasks.size, 1), gaps = List<Size>.filled(3 * tasks.size, 0)
  var first = List<Size>.filled(tasks.size, gaps.size)
  for use in reverse 0..gaps.size {
    user = use / 3
    if use % 3 >= tasks[user].kind.arity() { continue }

    operand = tasks[user].operands[use % 3]
    heights[operand] = max(heights[operand], heights[user] + 1)
    gaps[use] = first[operand] - use - 1
    first[operand] = use
  }

  Uses { first, gaps, heights }
}

spec fn hold_tasks(queues: [Queue], count: Int) -> Bool {
  queues.size == queue_count and every queue in queues { are_below(queue.ready, count) }
}

// Returns the positions of the tasks in the order to do them. Each run is of the most urgent kind.
fn in_runs(tasks: [Task]) -> List<Size>? {
  proved require are_sound(tasks)
  claim if result is some(order) { are_below(order, tasks.size) }

  // The inputs come first, since they're in their slots before the first step.
  var queues = List.filled(queue_count, Queue {})
  for i, task in tasks {
    if task.kind.arity() == 0 {
      enqueue(edit queues, tasks, i, Int.max_value() - queue_of(task.kind))
    }
  }

  uses = Uses.of(tasks)
  var missing = tasks.map(task => task.kind.arity()), order = List<Size>()
  while order.size < tasks.size {
    invariant hold_tasks(queues, tasks.size) and are_below(order, tasks.size)
    decreases tasks.size - order.size

    next = queues.find_max_by(queue => queue.urgency) else never
    ready = replace(edit queues[next], Queue {}).ready

    // Some task is always ready, but that's only tested. Without one, there's no plan.
    if ready.is_empty() { return none }
    order.extend(ready)
    for task in ready { release_users(task, tasks, uses, edit missing, edit queues) }
  }

  order
}

fn enqueue(edit queues: [Queue], tasks: [Task], task: Size, urgency: Int) {
  proved require hold_tasks(queues, tasks.size), task < tasks.size
  claim hold_tasks(queues, tasks.size)

  edit queue = queues[queue_of(tasks[task].kind)]
  queue.ready.push(task)
  queue.urgency = max(queue.urgency, urgency)
}

// Queues the tasks that were only waiting for this one. `missing` counts what each is waiting for.
fn release_users(task: Size, tasks: [Task], uses: Uses, edit missing: [Int], edit queues: [Queue]) {
  proved require hold_tasks(queues, tasks.size), task < tasks.size
  proved require uses.first.size == tasks.size, missing.size == tasks.size
  claim hold_tasks(queues, tasks.size)

  var use = Int(uses.first[task])
  while use < uses.gaps.size {
    user = use / 3
    use += 1 + uses.gaps[use]
    missing[user] -= 1
    if missing[user] == 0 { enqueue(edit queues, tasks, user, uses.heights[user]) }
  }
}

fn assign_slots(tasks: [Task], order: [Size], results: [Size]) -> (Plan, List<Slot>)? {
  proved require are_sound(tasks), are_below(order, tasks.size), are_below(results, tasks.size)
  claim if result is some((_, slots)) { slots.size == tasks.size }

  var uses = List.filled(tasks.size, 0)
  for task in results { uses[task] += 1 }
  for task in tasks {
    for j in 0..task.kind.arity() { uses[task.operands[j]] += 1 }
  }

  var planned = Plan.new(), slots = List.filled(tasks.size, spare_slot)
  var free = List.filled_by(slot_count - 1, i => Slot(slot_count - 1 - i))
  for i in order {
    task = tasks[i]
    var operands = [spare_slot; 3]
    for j in 0..task.kind.arity() {
      operand = task.operands[j]
      operands[j] = slots[operand]
      uses[operand] -= 1
      if uses[operand] == 0 { free.push(slots[operand]) }
    }

    slots[i] = try free.pop()
    if task.kind != :input {
      planned.add(task.kind, Step { target: slots[i], operands, number: task.number })
    }
  }

  (planned, slots)
}
