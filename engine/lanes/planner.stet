// Puts several formulas' tasks in an order that has long runs of the same kind, so that choosing
// the code costs little and the steps of a run overlap, and gives each task a slot.

import ./plan { Plan, Slot, Step, slot_count, spare_slot }
import ./tasks { Formula, Kind, Task, Tasks }

// Returns a plan, and the slots of each formula's inputs and results, by node. Returns none if the
// workspace is too small.
pub fn plan(formulas: [read Formula]) -> (Plan, List<List<Slot>>)? {
  var tasks = Tasks.new(), positions = List<List<u32?>>(), results = List<u32>()
  for i, formula in formulas {
    positions.push(tasks.add(formula))
    for result in formula.results {
      results.push(positions[i][result] else panic("a result has a row"))
    }
  }

  (planned, slots) = try assign_slots(tasks.list, in_runs(tasks.list), results)
  (planned, positions.map(nodes => nodes.map(task => task.map(i => slots[i]) else spare_slot)))
}

// Says whether the workspace is large enough for a formula by itself.
pub fn fits(formula: Formula) -> Bool {
  var tasks = Tasks.new()
  _ = tasks.add(formula)
  tasks.list.size < slot_count or plan([formula]) is not none
}

// The tasks of one kind that are ready, and the longest chain that's waiting for any of them.
data Queue { ready: List<u32> = [], urgency: Int = 0 }

// Returns the positions of the tasks in the order to do them. Each run is of the most urgent kind.
fn in_runs(tasks: [Task]) -> List<u32> {
  // Each task's users are a chain through `next_use`, in which a use is 3 * user + operand.
  var heights = List.filled(tasks.size, u32(1)), first_use = List<u32?>.filled(tasks.size, none)
  var next_use = List<u32?>.filled(3 * tasks.size, none)
  for i, task in reverse tasks {
    for j, operand in task.used() {
      heights[operand] = max(heights[operand], heights[i] + 1)
      next_use[3 * i + j] = replace(edit first_use[operand], u32(3 * i + j))
    }
  }

  // The inputs come first, since they're in their slots before the first step.
  var kinds = Map<Kind, u8>.of_pairs([(:input, 0), (:number, 1), (:all_or_none, 2)])
  queue_of = tasks.map(task => copy kinds.get_or_insert(task.kind, u8(kinds.size)))
  var queues = List.filled(kinds.size, Queue {})
  for i, task in tasks {
    if task.used().is_empty() { queues[queue_of[i]].ready.push(u32(i)) }
  }

  queues[0].urgency = Int.max_value()
  queues[1].urgency = Int.max_value() - 1
  queues[2].urgency = Int.max_value() - 2

  var missing = tasks.map(task => u8(task.used().size)), order = List<u32>()
  while order.size < tasks.size {
    next = queues.find_max_by(queue => queue.urgency) else panic("there are queues")
    for i in replace(edit queues[next], Queue {}).ready {
      order.push(i)
      var use = first_use[i]
      while use is some(position) {
        user = position / 3
        use = next_use[position]
        missing[user] -= 1
        if missing[user] > 0 { continue }

        edit queue = queues[queue_of[user]]
        queue.ready.push(user)
        queue.urgency = max(queue.urgency, heights[user])
      }
    }
  }

  order
}

fn assign_slots(tasks: [Task], order: [u32], results: [u32]) -> (Plan, List<Slot>)? {
  var uses = List.filled(tasks.size, u32(0))
  for result in results { uses[result] += 1 }
  for task in tasks {
    for operand in task.used() { uses[operand] += 1 }
  }

  var planned = Plan.new(), slots = List.filled(tasks.size, spare_slot)
  var free = List.filled_by(slot_count - 1, i => Slot(slot_count - 1 - i))
  for i in order {
    task = tasks[i]
    var operands = [spare_slot; 3]
    for j, operand in task.used() {
      operands[j] = slots[operand]
      uses[operand] -= 1
      if uses[operand] == 0 { free.push(slots[operand]) }
    }

    slots[i] = try free.pop()
    if task.kind != :input {
      planned.add(task.kind, Step { target: slots[i], operands, number: task.number })
    }
  }

  (planned, slots)
}
