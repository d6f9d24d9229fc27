// Checks that a plan keeps each player's knowledge from everyone else.
//
// Many teams share one plan and one workspace, whose slots still hold what the last plan left
// there. So before a plan is used, this follows its steps, and notes who may know what's in each
// slot. What passes is proved to be private, however the formulas and the plan were made.

import ../pitch { team_size }
import ./plan { Plan, Step, Workspace, slot_count }
import ./squad { Knowledge, Member }
import ./tasks { Kind }
import ./wiring { Decision, Outlet, Wiring }

// Says that a player's decision is the same in any two workspaces that have the same inputs for it,
// whatever else is in them.
pub spec fn is_sealed(plan: Plan, wiring: Wiring) -> Bool {
  opaque

  every member: Member, a: Workspace, b: Workspace {
    if have_same_inputs(a, b, wiring, member) {
      wiring.outlets[member].decision(a.after(plan).rows)
        == wiring.outlets[member].decision(b.after(plan).rows)
    }
  }
}

spec fn have_same_inputs(a: Workspace, b: Workspace, wiring: Wiring, member: Member) -> Bool {
  every slot in 0..slot_count {
    if is_input_for(wiring, member, slot) { a.rows[slot] == b.rows[slot] }
  }
}

pub spec fn is_input_for(wiring: Wiring, member: Member, slot: Int) -> Bool {
  wiring.first <= slot < wiring.first + wiring.inputs.size
    and wiring.inputs[slot - wiring.first].is_for(member)
}

// What a player would decide if the workspace held nothing but what it knows.
pub spec fn decide(plan: Plan, wiring: Wiring, member: Member, known: Knowledge) -> Decision {
  opaque

  wiring.outlets[member].decision(holding_only(wiring, member, known).after(plan).rows)
}

spec fn holding_only(wiring: Wiring, member: Member, known: Knowledge) -> Workspace {
  slots = range_list(0, slot_count)
  Workspace {
    rows: slots.map(slot => if is_input_for(wiring, member, slot) {
      wiring.inputs[slot - wiring.first].value(known)
    } else {
      0
    }),
    masks: slots.map(_ => false),
  }
}

pub proof fn decides_alone(
  plan: Plan,
  wiring: Wiring,
  member: Member,
  known: Knowledge,
  space: Workspace,
) {
  require is_sealed(plan, wiring)
  require every slot in 0..slot_count {
    if is_input_for(wiring, member, slot) {
      space.rows[slot] == wiring.inputs[slot - wiring.first].value(known)
    }
  }

  claim wiring.outlets[member].decision(space.after(plan).rows)
    == decide(plan, wiring, member, known)

  prove have_same_inputs(space, holding_only(wiring, member, known), wiring, member)
}

// The players who may know a value. A team is given by its position among those that share the
// plan.
type Readers = everyone | of_team(u8, [Bool; team_size])

const nobody = Readers.of_team(0, [false; team_size])

fn Readers.has(self, team: Int, member: Member) -> Bool {
  match self {
    :everyone => true
    :of_team(own, members) => own == team and members[member]
  }
}

inline fn Readers.shared_with(self, other: Readers) -> Readers {
  claim every team: Int, member: Member {
    result.has(team, member) == (@has(team, member) and other.has(team, member))
  }

  :of_team(team, a) = self else return other
  :of_team(other_team, b) = other else return self
  if team == other_team { :of_team(team, [a[0] & b[0], a[1] & b[1], a[2] & b[2]]) } else { nobody }
}

// The readers of each slot.
type Clearances { rows: List<Readers>, masks: List<Readers> }
  where rows.size == slot_count and masks.size == slot_count

// Says that two workspaces are the same in every slot that a player may know.
spec fn Clearances.agree(self, a: Workspace, b: Workspace, team: Int, member: Member) -> Bool {
  every slot in 0..slot_count {
    (not @rows[slot].has(team, member) or a.rows[slot] == b.rows[slot])
      and (not @masks[slot].has(team, member) or a.masks[slot] == b.masks[slot])
  }
}

// A step's result is for those who may know all that goes into it.
fn Clearances.readers_of(self, kind: Kind, step: Step) -> Readers {
  [a, b, c] = step.operands
  match kind {
    :input => nobody
    :number | :all_or_none => :everyone
    :with_number(_) | :compare_number(_) => @rows[a]
    :pair(_) | :compare(_) => @rows[a].shared_with(@rows[b])
    :number_inside | :number_outside => @masks[a].shared_with(@rows[b])
    :choice => @masks[a].shared_with(@rows[b]).shared_with(@rows[c])
    :mask_choice => @masks[a].shared_with(@masks[b]).shared_with(@masks[c])
  }
}

fn Clearances.note(edit self, kind: Kind, step: Step) {
  claim every a: Workspace, b: Workspace, team: Int, member: Member {
    if (old self).agree(a, b, team, member) {
      @agree(a.after_step(kind, step), b.after_step(kind, step), team, member)
    }
  }

  readers = @readers_of(kind, step)
  if kind.makes_mask() { @masks[step.target] = readers } else { @rows[step.target] = readers }
}

fn Clearances.note_run(edit self, kind: Kind, steps: [Step]) {
  claim every a: Workspace, b: Workspace, team: Int, member: Member {
    if (old self).agree(a, b, team, member) {
      @agree(
        a.after_steps(kind, steps, steps.size),
        b.after_steps(kind, steps, steps.size),
        team,
        member,
      )
    }
  }

  for i, step in steps {
    invariant every a: Workspace, b: Workspace, team: Int, member: Member {
      if (old self).agree(a, b, team, member) {
        @agree(a.after_steps(kind, steps, i), b.after_steps(kind, steps, i), team, member)
      }
    }

    @note(kind, step)
  }
}

fn Clearances.note_plan(edit self, plan: Plan) {
  claim every a: Workspace, b: Workspace, team: Int, member: Member {
    if (old self).agree(a, b, team, member) { @agree(a.after(plan), b.after(plan), team, member) }
  }

  for i, run in plan.runs {
    invariant every a: Workspace, b: Workspace, team: Int, member: Member {
      if (old self).agree(a, b, team, member) {
        @agree(a.after_runs(plan, i), b.after_runs(plan, i), team, member)
      }
    }

    @note_run(run.kind, plan.steps[run.start..run.end])
  }
}

// Says that nobody is cleared for anything but its own inputs.
spec fn Clearances.are_inputs(self, wirings: [Wiring]) -> Bool {
  (every readers in @masks { readers == nobody }) and every slot in 0..slot_count {
    every team in 0..wirings.size {
      every member: Member {
        if @rows[slot].has(team, member) { is_input_for(wirings[team], member, slot) }
      }
    }
  }
}

fn Clearances.of_inputs(wirings: [Wiring]) -> Clearances {
  require wirings.size <= 256

  claim result.are_inputs(wirings)

  var cleared = Clearances {
    rows: List.filled(slot_count, nobody),
    masks: List.filled(slot_count, nobody),
  }

  for team, wiring in wirings {
    invariant cleared.are_inputs(wirings)

    for i, input in wiring.inputs {
      invariant cleared.are_inputs(wirings)

      cleared.rows[wiring.first + i] =
        :of_team(u8(team), [input.is_for(0), input.is_for(1), input.is_for(2)])
    }
  }

  cleared
}

fn Clearances.allow(self, outlet: Outlet, team: Int, member: Member) -> Bool {
  claim every a: Workspace, b: Workspace {
    if result and @agree(a, b, team, member) { outlet.decision(a.rows) == outlet.decision(b.rows) }
  }

  outlet.orders.all(slot => @rows[slot].has(team, member))
    and outlet.kept.all(slot => @rows[slot].has(team, member))
}

// Says whether each player's results come from its own inputs alone.
pub fn is_private(plan: Plan, wirings: [Wiring]) -> Bool {
  require wirings.size <= 256

  claim if result {
    every wiring in wirings { is_sealed(plan, wiring) }
  }

  var cleared = Clearances.of_inputs(wirings)
  spec start = cleared
  cleared.note_plan(plan)
  for team, wiring in wirings {
    invariant every done in 0..team { is_sealed(plan, wirings[done]) }

    [first, second, third] = wiring.outlets
    if not cleared.allow(first, team, 0)
        or not cleared.allow(second, team, 1)
        or not cleared.allow(third, team, 2) {
      return false
    }

    prove every member: Member, a: Workspace, b: Workspace {
      if have_same_inputs(a, b, wiring, member) {
        wiring.outlets[member].decision(a.after(plan).rows)
          == wiring.outlets[member].decision(b.after(plan).rows)
      }
    } by {
      prove start.agree(a, b, team, member)
      prove cleared.agree(a.after(plan), b.after(plan), team, member)
    }
  }

  true
}
