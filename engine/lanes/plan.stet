// A list of steps that work out some formulas in every lane, and what they do to each lane.

import ./graph { apply }
import ./rows { Lane, Lanes, Row, has_lane, lane_count, lanes_where, per_lane }
import ./tasks { Kind }

pub const slot_count = 2048

// A row or a mask in the workspace. Slots are reused as soon as they can be, to stay in the fastest
// cache.
pub type Slot = u16 where it < slot_count

// No plan uses this slot, so it stands for one that isn't needed.
pub const spare_slot: Slot = 0

pub data Step { target: Slot, operands: [Slot; 3], number: i16 }
pub data Run { kind: Kind, start: Size, end: Size }

pub type Plan { pub readonly steps: List<Step> = [], pub readonly runs: List<Run> = [] }
  claim every run in @runs { run.kind.is_step() and run.start <= run.end <= @steps.size }

pub fn Plan.new() -> Plan { Plan {} }

pub fn Plan.add(edit self, kind: Kind, step: Step) {
  proved require kind.is_step()

  start = @steps.size
  @steps.push(step)
  if @runs.last()?.kind != kind { @runs.push(Run { kind, start, end: start }) }
  @runs[@runs.size - 1].end = @steps.size
}

// One lane of the workspace.
pub spec data Workspace { rows: List<i16>, masks: List<Bool> }
  where rows.size == slot_count and masks.size == slot_count

pub spec fn lane_of(k: Lane, rows: [Row], masks: [Lanes]) -> Workspace {
  require rows.size == slot_count, masks.size == slot_count

  Workspace { rows: rows.map(row => row[k]), masks: masks.map(mask => has_lane(mask, k)) }
}

pub spec fn Workspace.after_step(self, kind: Kind, step: Step) -> Workspace {
  if kind.makes_mask() {
    Workspace { ..self, masks: @masks.with_item_at(step.target, @mask_from(kind, step)) }
  } else {
    Workspace { ..self, rows: @rows.with_item_at(step.target, @row_from(kind, step)) }
  }
}

pub spec fn Workspace.row_from(self, kind: Kind, step: Step) -> i16 {
  [a, b, c] = step.operands
  match kind {
    :pair(op) => apply(op, @rows[a], @rows[b])
    :with_number(op) => apply(op, @rows[a], step.number)
    :choice => if @masks[a] { @rows[b] } else { @rows[c] }
    :number_inside => if @masks[a] { step.number } else { @rows[b] }
    :number_outside => if @masks[a] { @rows[b] } else { step.number }
    else => step.number
  }
}

pub spec fn Workspace.mask_from(self, kind: Kind, step: Step) -> Bool {
  [a, b, c] = step.operands
  match kind {
    :compare(op) => if op == :if_less { @rows[a] < @rows[b] } else { @rows[a] == @rows[b] }
    :compare_number(op) => if op == :if_less {
      @rows[a] < step.number
    } else {
      @rows[a] == step.number
    }
    :mask_choice => if @masks[a] { @masks[b] } else { @masks[c] }
    else => step.number != 0
  }
}

pub spec fn Workspace.after_steps(self, kind: Kind, steps: [Step], count: Int) -> Workspace {
  if count <= 0 or count > steps.size { return self }

  @after_steps(kind, steps, count - 1).after_step(kind, steps[count - 1])
}

pub spec fn Workspace.after_runs(self, plan: Plan, count: Int) -> Workspace {
  if count <= 0 or count > plan.runs.size { return self }

  run = plan.runs[count - 1]
  @after_runs(plan, count - 1)
    .after_steps(run.kind, plan.steps[run.start..run.end], run.end - run.start)
}

pub spec fn Workspace.after(self, plan: Plan) -> Workspace { @after_runs(plan, plan.runs.size) }

// The caller has put the inputs in their slots, and finds the results in theirs afterward.
pub simd fn Plan.carry_out(self, edit rows: [Row], edit masks: [Lanes]) {
  require rows.size == slot_count, masks.size == slot_count

  // No lane has any effect on another.
  claim every k: Lane {
    lane_of(k, rows, masks) == lane_of(k, old rows, old masks).after(self)
  }

  for i, run in @runs {
    invariant every k: Lane {
      lane_of(k, rows, masks) == lane_of(k, old rows, old masks).after_runs(self, i)
    }

    carry_out_run(run.kind, @steps[run.start..run.end], edit rows, edit masks)
  }
}

inline fn carry_out_run(kind: Kind, steps: [Step], edit rows: [Row], edit masks: [Lanes]) {
  require rows.size == slot_count, masks.size == slot_count
  proved require kind.is_step()
  claim every k: Lane {
    lane_of(k, rows, masks) == lane_of(k, old rows, old masks).after_steps(kind, steps, steps.size)
  }

  match kind {
    :choice => carry_out_all(:choice, steps, edit rows, edit masks)
    :number_inside => carry_out_all(:number_inside, steps, edit rows, edit masks)
    :number_outside => carry_out_all(:number_outside, steps, edit rows, edit masks)
    :mask_choice => carry_out_all(:mask_choice, steps, edit rows, edit masks)
    :compare_number(:if_equal) =>
      carry_out_all(:compare_number(:if_equal), steps, edit rows, edit masks)
    :compare_number(:if_less) =>
      carry_out_all(:compare_number(:if_less), steps, edit rows, edit masks)
    :compare(:if_equal) => carry_out_all(:compare(:if_equal), steps, edit rows, edit masks)
    :compare(:if_less) => carry_out_all(:compare(:if_less), steps, edit rows, edit masks)
    :with_number(:add) => carry_out_all(:with_number(:add), steps, edit rows, edit masks)
    :with_number(:multiply) => carry_out_all(:with_number(:multiply), steps, edit rows, edit masks)
    :with_number(:divide) => carry_out_all(:with_number(:divide), steps, edit rows, edit masks)
    :with_number(:bit_and) => carry_out_all(:with_number(:bit_and), steps, edit rows, edit masks)
    :with_number(:min) => carry_out_all(:with_number(:min), steps, edit rows, edit masks)
    :with_number(:max) => carry_out_all(:with_number(:max), steps, edit rows, edit masks)
    :pair(:add) => carry_out_all(:pair(:add), steps, edit rows, edit masks)
    :pair(:subtract) => carry_out_all(:pair(:subtract), steps, edit rows, edit masks)
    :pair(:multiply) => carry_out_all(:pair(:multiply), steps, edit rows, edit masks)
    :pair(:divide) => carry_out_all(:pair(:divide), steps, edit rows, edit masks)
    :pair(:bit_and) => carry_out_all(:pair(:bit_and), steps, edit rows, edit masks)
    :pair(:bit_or) => carry_out_all(:pair(:bit_or), steps, edit rows, edit masks)
    :pair(:min) => carry_out_all(:pair(:min), steps, edit rows, edit masks)
    :pair(:max) => carry_out_all(:pair(:max), steps, edit rows, edit masks)
    :pair(:swing) => carry_out_all(:pair(:swing), steps, edit rows, edit masks)
    :pair(:angle) => carry_out_all(:pair(:angle), steps, edit rows, edit masks)
    :pair(:length) => carry_out_all(:pair(:length), steps, edit rows, edit masks)
    :pair(:cos) => carry_out_all(:pair(:cos), steps, edit rows, edit masks)
    :pair(:sin) => carry_out_all(:pair(:sin), steps, edit rows, edit masks)
    :number => carry_out_all(:number, steps, edit rows, edit masks)
    :all_or_none => carry_out_all(:all_or_none, steps, edit rows, edit masks)
    else => never
  }
}

// Each call of this is compiled for its own kind.
inline fn carry_out_all(kind: Kind, steps: [Step], edit rows: [Row], edit masks: [Lanes]) {
  require rows.size == slot_count, masks.size == slot_count
  claim every k: Lane {
    lane_of(k, rows, masks) == lane_of(k, old rows, old masks).after_steps(kind, steps, steps.size)
  }

  for i, step in steps {
    invariant every k: Lane {
      lane_of(k, rows, masks) == lane_of(k, old rows, old masks).after_steps(kind, steps, i)
    }

    carry_out_step(kind, step, edit rows, edit masks)
  }
}

inline fn carry_out_step(kind: Kind, step: Step, edit rows: [Row], edit masks: [Lanes]) {
  require rows.size == slot_count, masks.size == slot_count
  claim every k: Lane {
    lane_of(k, rows, masks) == lane_of(k, old rows, old masks).after_step(kind, step)
  }

  if kind.makes_mask() {
    masks[step.target] = mask_from(kind, step, rows, masks)
  } else {
    rows[step.target] = row_from(kind, step, rows, masks)
  }
}

inline fn row_from(kind: Kind, step: Step, rows: [Row], masks: [Lanes]) -> Row {
  require rows.size == slot_count, masks.size == slot_count
  claim every k: Lane { result[k] == lane_of(k, rows, masks).row_from(kind, step) }

  mask = masks[step.operands[0]]
  a = copy rows[step.operands[0]]
  b = copy rows[step.operands[1]]
  c = copy rows[step.operands[2]]
  number = step.number
  match kind {
    :pair(op) => per_lane(k => apply(op, a[k], b[k]))
    :with_number(op) => per_lane(k => apply(op, a[k], number))
    :choice => per_lane(k => if has_lane(mask, k) { b[k] } else { c[k] })
    :number_inside => per_lane(k => if has_lane(mask, k) { number } else { b[k] })
    :number_outside => per_lane(k => if has_lane(mask, k) { b[k] } else { number })
    else => [number; lane_count]
  }
}

inline fn mask_from(kind: Kind, step: Step, rows: [Row], masks: [Lanes]) -> Lanes {
  require rows.size == slot_count, masks.size == slot_count
  claim every k: Lane {
    has_lane(result, k) == lane_of(k, rows, masks).mask_from(kind, step)
  }

  a = copy rows[step.operands[0]]
  b = copy rows[step.operands[1]]
  number = step.number
  match kind {
    :compare(op) => lanes_where(k => if op == :if_less { a[k] < b[k] } else { a[k] == b[k] })
    :compare_number(op) =>
      lanes_where(k => if op == :if_less { a[k] < number } else { a[k] == number })
    :mask_choice =>
      choose(masks[step.operands[0]], masks[step.operands[1]], masks[step.operands[2]])
    else => if number == 0 { 0 } else { u32.max_value() }
  }
}

inline fn choose(mask: Lanes, inside: Lanes, outside: Lanes) -> Lanes {
  claim every k: Lane {
    has_lane(result, k) == has_lane(if has_lane(mask, k) { inside } else { outside }, k)
  }

  (mask & inside) | (~mask & outside)
}
