// Up to 32 teams. Each plays a match in every lane, so all of a row's lanes run the same programs.

import ../pitch { Side, team_size }
import ./mind { Mind }
import ./plan { Plan, slot_count, spare_slot }
import ./planner
import ./privacy { is_private }
import ./rolling { has_room }
import ./rows { Lanes, Row, lane_count }
import ./squad { Squad }
import ./tables { Moves, Scene }
import ./wiring { Reaches, Wiring }

// The teams in some seats, which share a plan. More of them make its runs longer, but take more of
// the cache.
data Batch { plan: Plan, first: Size, end: Size }

const batch_nodes = 4000

// The wirings are by seat.
pub type Group { wirings: List<Wiring> = [], batches: List<Batch> = [] }

pub fn Group.size(self) -> Size { @wirings.size }

// A team's seat is its position in `minds`. Returns none if one of them can't be planned.
pub fn Group.of(minds: [read Mind]) -> Group? {
  require minds.size <= lane_count

  var group = Group {}
  while group.size() < minds.size {
    var batch = minds[group.size()..][..batch_size(minds[group.size()..])]
    while not group.add_batch(batch) {
      if batch.size == 1 { return none }
      batch = batch[..batch.size / 2]
    }
  }

  group
}

fn batch_size(minds: [read Mind]) -> Size {
  require minds.size > 0

  var size = 1, nodes = minds[0].formula.nodes.size
  while size < minds.size and nodes + minds[size].formula.nodes.size <= batch_nodes {
    nodes += minds[size].formula.nodes.size
    size += 1
  }

  size
}

// Returns false if the workspace is too small, or the plan isn't private.
fn Group.add_batch(edit self, minds: [read Mind]) -> Bool {
  (plan, slots) = planner.plan(minds.map(mind => mind.formula)) else return false
  var wirings = List<Wiring>(), first = Int(spare_slot) + 1
  for i, mind in minds {
    wiring = Wiring.of(mind, slots[i], first) else return false
    first = wiring.end()
    wirings.push(wiring)
  }

  if not is_private(plan, wirings) { return false }
  @batches.push(Batch { plan, first: @wirings.size, end: @wirings.size + wirings.size })
  @wirings.append(wirings)
  true
}

// Returns the teams as they are at the first kickoff.
pub fn Group.squads(self, side: Side) -> List<Squad> { @wirings.map(wiring => wiring.squad(side)) }

// Has each team sense its scenes and think, and works out the moves that its orders lead to.
pub fn Group.consult(
  self,
  side: Side,
  scenes: [Scene],
  edit squads: [Squad],
  edit moves: [Moves],
  edit rows: [Row],
  edit masks: [Lanes],
) {
  var reaches: [Reaches; lane_count] = [[0; team_size]; lane_count]
  for batch in @batches {
    for seat in batch.first..batch.end {
      reaches[seat] = @wirings[seat].sense(side, scenes[seat], squads[seat], edit rows)
    }

    batch.plan.carry_out(edit rows, edit masks)
    for seat in batch.first..batch.end {
      @wirings[seat].act(
        side,
        scenes[seat],
        reaches[seat],
        rows,
        edit squads[seat],
        edit moves[seat],
      )
    }
  }
}
