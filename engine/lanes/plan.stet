// Works out several formulas in every lane. Their tasks are put in an order that has long runs of
// the same kind, so that choosing the code costs little, and the steps of a run overlap.

import ./graph { Op, apply }
import ./rows { Lanes, Row, has_lane, lane_count, lanes_where, per_lane }
import ./tasks { Formula, Kind, Task, Tasks }

pub const slot_count = 2048

// A row or a mask in the workspace. Slots are reused as soon as they can be, to stay in the fastest
// cache.
pub type Slot = u16 where it < slot_count

// No plan uses this slot, so what nobody reads can be put there without a test.
pub const spare_slot: Slot = 0

data Step { target: Slot, operands: [Slot; 3], number: i16 }
data Run { kind: Kind, start: u32, end: u32 }

pub type Plan { steps: List<Step> = [], runs: List<Run> = [] }

// The caller has put the inputs in their slots, and finds the results in theirs afterward.
pub simd fn Plan.carry_out(self, edit rows: [Row], edit masks: [Lanes]) {
  require rows.size == slot_count, masks.size == slot_count

  for run in @runs {
    steps = @steps[run.start..run.end]
    match run.kind {
      :choice => choose(steps, masks, edit rows)
      :number_inside => choose_number(true, steps, masks, edit rows)
      :number_outside => choose_number(false, steps, masks, edit rows)
      :mask_choice => choose_masks(steps, edit masks)
      :compare_number(:if_equal) => compare_number(:if_equal, steps, rows, edit masks)
      :compare_number(:if_less) => compare_number(:if_less, steps, rows, edit masks)
      :compare(:if_equal) => compare(:if_equal, steps, rows, edit masks)
      :compare(:if_less) => compare(:if_less, steps, rows, edit masks)
      :with_number(:add) => with_number(:add, steps, edit rows)
      :with_number(:multiply) => with_number(:multiply, steps, edit rows)
      :with_number(:divide) => with_number(:divide, steps, edit rows)
      :with_number(:bit_and) => with_number(:bit_and, steps, edit rows)
      :with_number(:min) => with_number(:min, steps, edit rows)
      :with_number(:max) => with_number(:max, steps, edit rows)
      :pair(:add) => pair(:add, steps, edit rows)
      :pair(:subtract) => pair(:subtract, steps, edit rows)
      :pair(:multiply) => pair(:multiply, steps, edit rows)
      :pair(:divide) => pair(:divide, steps, edit rows)
      :pair(:bit_and) => pair(:bit_and, steps, edit rows)
      :pair(:bit_or) => pair(:bit_or, steps, edit rows)
      :pair(:min) => pair(:min, steps, edit rows)
      :pair(:max) => pair(:max, steps, edit rows)
      :pair(:swing) => pair(:swing, steps, edit rows)
      :pair(:angle) => pair(:angle, steps, edit rows)
      :pair(:length) => pair(:length, steps, edit rows)
      :pair(:cos) => pair(:cos, steps, edit rows)
      :pair(:sin) => pair(:sin, steps, edit rows)
      :number => for step in steps { rows[step.target] = [step.number; lane_count] }
      :all_or_none => for step in steps {
        masks[step.target] = if step.number == 0 { 0 } else { u32.max_value() }
      }
      else => panic("no other kind of task becomes a step")
    }
  }
}

// Each call of these is compiled for its own first argument.
inline fn pair(op: Op, steps: [Step], edit rows: [Row]) {
  for step in steps {
    a = copy rows[step.operands[0]]
    b = copy rows[step.operands[1]]
    rows[step.target] = per_lane(k => apply(op, a[k], b[k]))
  }
}

inline fn with_number(op: Op, steps: [Step], edit rows: [Row]) {
  for step in steps {
    a = copy rows[step.operands[0]]
    rows[step.target] = per_lane(k => apply(op, a[k], step.number))
  }
}

inline fn compare(op: Op, steps: [Step], rows: [Row], edit masks: [Lanes]) {
  for step in steps {
    a = copy rows[step.operands[0]]
    b = copy rows[step.operands[1]]
    masks[step.target] = lanes_where(k => if op == :if_less { a[k] < b[k] } else { a[k] == b[k] })
  }
}

inline fn compare_number(op: Op, steps: [Step], rows: [Row], edit masks: [Lanes]) {
  for step in steps {
    a = copy rows[step.operands[0]]
    b = step.number
    masks[step.target] = lanes_where(k => if op == :if_less { a[k] < b } else { a[k] == b })
  }
}

inline fn choose_number(is_inside: Bool, steps: [Step], masks: [Lanes], edit rows: [Row]) {
  for step in steps {
    mask = masks[step.operands[0]]
    row = copy rows[step.operands[1]]
    number = step.number
    rows[step.target] = per_lane(k => {
      if has_lane(mask, k) {
        if is_inside { number } else { row[k] }
      } else if is_inside {
        row[k]
      } else {
        number
      }
    })
  }
}

inline fn choose(steps: [Step], masks: [Lanes], edit rows: [Row]) {
  for step in steps {
    mask = masks[step.operands[0]]
    inside = copy rows[step.operands[1]]
    outside = copy rows[step.operands[2]]
    rows[step.target] = per_lane(k => if has_lane(mask, k) { inside[k] } else { outside[k] })
  }
}

inline fn choose_masks(steps: [Step], edit masks: [Lanes]) {
  for step in steps {
    mask = masks[step.operands[0]]
    masks[step.target] = (mask & masks[step.operands[1]]) | (~mask & masks[step.operands[2]])
  }
}

// Returns a plan, and the slots of each formula's inputs and results, by node. Returns none if the
// workspace is too small.
pub fn plan(formulas: [read Formula]) -> (Plan, List<List<Slot>>)? {
  var tasks = Tasks.new(), positions = List<List<u32?>>(), results = List<u32>()
  for i, formula in formulas {
    positions.push(tasks.add(formula))
    for result in formula.results {
      results.push(positions[i][result] else panic("a result has a row"))
    }
  }

  (planned, slots) = try assign_slots(tasks.list, in_runs(tasks.list), results)
  (planned, positions.map(nodes => nodes.map(task => task.map(i => slots[i]) else spare_slot)))
}

// Says whether the workspace is large enough for a formula by itself.
pub fn fits(formula: Formula) -> Bool {
  var tasks = Tasks.new()
  _ = tasks.add(formula)
  tasks.list.size < slot_count or plan([formula]) is not none
}

// The tasks of one kind that are ready, and the longest chain that's waiting for any of them.
data Queue { ready: List<u32> = [], urgency: Int = 0 }

// Returns the positions of the tasks in the order to do them. Each run is of the most urgent kind.
fn in_runs(tasks: [Task]) -> List<u32> {
  // Each task's users are a chain through `next_use`, in which a use is 3 * user + operand.
  var heights = List.filled(tasks.size, u32(1)), first_use = List<u32?>.filled(tasks.size, none)
  var next_use = List<u32?>.filled(3 * tasks.size, none)
  for i, task in reverse tasks {
    for j, operand in task.used() {
      heights[operand] = max(heights[operand], heights[i] + 1)
      next_use[3 * i + j] = replace(edit first_use[operand], u32(3 * i + j))
    }
  }

  // The inputs come first, since they're in their slots before the first step.
  var kinds = Map<Kind, u8>.of_pairs([(:input, 0), (:number, 1), (:all_or_none, 2)])
  queue_of = tasks.map(task => copy kinds.get_or_insert(task.kind, u8(kinds.size)))
  var queues = List.filled(kinds.size, Queue {})
  for i, task in tasks {
    if task.used().is_empty() { queues[queue_of[i]].ready.push(u32(i)) }
  }

  queues[0].urgency = Int.max_value()
  queues[1].urgency = Int.max_value() - 1
  queues[2].urgency = Int.max_value() - 2

  var missing = tasks.map(task => u8(task.used().size)), order = List<u32>()
  while order.size < tasks.size {
    next = queues.find_max_by(queue => queue.urgency) else panic("there are queues")
    for i in replace(edit queues[next], Queue {}).ready {
      order.push(i)
      var use = first_use[i]
      while use is some(position) {
        user = position / 3
        use = next_use[position]
        missing[user] -= 1
        if missing[user] > 0 { continue }

        edit queue = queues[queue_of[user]]
        queue.ready.push(user)
        queue.urgency = max(queue.urgency, heights[user])
      }
    }
  }

  order
}

fn assign_slots(tasks: [Task], order: [u32], results: [u32]) -> (Plan, List<Slot>)? {
  var uses = List.filled(tasks.size, u32(0))
  for result in results { uses[result] += 1 }
  for task in tasks {
    for operand in task.used() { uses[operand] += 1 }
  }

  var planned = Plan {}, slots = List.filled(tasks.size, spare_slot)
  var free = List.filled_by(slot_count - 1, i => Slot(slot_count - 1 - i))
  for i in order {
    task = tasks[i]
    var operands = [spare_slot; 3]
    for j, operand in task.used() {
      operands[j] = slots[operand]
      uses[operand] -= 1
      if uses[operand] == 0 { free.push(slots[operand]) }
    }

    slots[i] = try free.pop()
    if task.kind != :input {
      planned.add(task.kind, Step { target: slots[i], operands, number: task.number })
    }
  }

  (planned, slots)
}

fn Plan.add(edit self, kind: Kind, step: Step) {
  start = u32(@steps.size)
  if @runs.last()?.kind != kind { @runs.push(Run { kind, start, end: start }) }
  @steps.push(step)
  @runs[@runs.size - 1].end += 1
}
