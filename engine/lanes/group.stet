// Up to 32 teams. Each plays a match in every lane, so all of a row's lanes run the same programs.

import ../geometry { cm }
import ../pitch { Side, goal_line, team_size }
import ../program { Cell, cell_count }
import ./arithmetic { bearing }
import ./bodies { Body }
import ./mind { Address, Mind, order_count }
import ./plan { Plan, Slot, slot_count, spare_slot }
import ./planner
import ./rolling { BallPlace, Speed }
import ./rows { Lane, Lanes, Row, Vectors, has_lane, lane_count, lanes_where, per_lane }
import ./tables { Impulse, Moves, Scene, kickoff, stuck }

type Member = Int where 0 <= it < team_size

// What a camera can see, in the order of the cells: the ball, the goal, teammates and rivals.
const thing_count = 2 + 2 * team_size

data Sight { member: Member, thing: Int where 0 <= it < thing_count, cells: [Slot; 3] }
data Kept { before: Slot, after: Slot }

// Says where a team's inputs and results are in the workspace.
type Wiring {
  seat: Lane,
  feelings: [[Slot; 10]; team_size],  // By cell, up to the first sighting.
  sights: List<Sight>,
  orders: [[Slot; order_count]; team_size],
  kept: List<Kept>,
  first_kept: Size,
}

// Teams that share a plan. More of them make its runs longer, but take more of the cache.
type Batch { plan: Plan, wirings: List<Wiring> }

const batch_nodes = 4000

// Says whose cell each of the kept rows is.
pub type Layout = List<(Lane, Address)>

pub type Group {
  pub readonly size: Int where 0 <= it <= lane_count,
  batches: List<Batch> = [],
  pub readonly kept: Layout = [],
}

// What a group's teams are like in all of their matches at one end. `kept` has a row for each of
// the group's kept cells.
pub data Squads { bodies: List<[Body; team_size]>, kept: List<Row> }

// A team's seat is its position in `minds`.
pub fn Group.of(minds: [read Mind]) -> Group {
  require minds.size <= lane_count

  var group = Group { size: minds.size }, first = 0
  while first < minds.size {
    var end = first + 1, nodes = minds[first].formula.nodes.size
    while end < minds.size and nodes + minds[end].formula.nodes.size <= batch_nodes {
      nodes += minds[end].formula.nodes.size
      end += 1
    }

    group.add_batch(minds[first..end], first)
    first = end
  }

  group
}

// allow(may-not-terminate): each call has half as many minds.
fn Group.add_batch(edit self, minds: [read Mind], first_seat: Int) {
  (planned, slots) = planner.plan(minds.map(mind => mind.formula)) else {
    if minds.size == 1 { panic("a mind fits in the workspace by itself") }

    half = minds.size / 2
    @add_batch(minds[..half], first_seat)
    @add_batch(minds[half..], first_seat + half)
    return
  }

  var wirings = List<Wiring>()
  for i, mind in minds {
    wirings.push(wire(mind, slots[i], first_seat + i, @kept.size))
    for address in mind.kept { @kept.push((first_seat + i, address)) }
  }

  @batches.push(Batch { plan: planned, wirings })
}

fn wire(mind: Mind, slots: [Slot], seat: Lane, first_kept: Size) -> Wiring {
  var inputs = [[spare_slot; cell_count]; team_size]
  for i, node in mind.formula.nodes {
    if node.op == :input {
      inputs[node.number / cell_count][node.number % cell_count] = slots[i]
    }
  }

  results = mind.formula.results.map(result => slots[result])
  var wiring = Wiring {
    seat,
    feelings: [[spare_slot; 10]; team_size],
    sights: [],
    orders: [[spare_slot; order_count]; team_size],
    kept: [],
    first_kept,
  }

  for member in 0..team_size {
    wiring.feelings[member].copy_from(inputs[member][..Int(Cell.ball_seen)])
    wiring.orders[member].copy_from(results[member * order_count..][..order_count])
    for thing in 0..thing_count {
      first = Int(Cell.ball_seen) + 3 * thing
      cells = [inputs[member][first], inputs[member][first + 1], inputs[member][first + 2]]
      if cells != [spare_slot; 3] { wiring.sights.push(Sight { member, thing, cells }) }
    }
  }

  for i, address in mind.kept {
    before = inputs[address.member][address.cell]
    wiring.kept.push(Kept { before, after: results[team_size * order_count + i] })
  }

  wiring
}

// Returns the teams as they are at the first kickoff.
pub fn Group.squads(self, side: Side) -> Squads {
  facing: Row = [side.attack; lane_count]
  Squads {
    bodies: List.filled(@size, [Body { heading: facing, camera: facing }; team_size]),
    kept: @kept.map(((_, address)) => [address.first_value(); lane_count]),
  }
}

pub fn Squads.copy_from(edit self, other: Squads) {
  @bodies.copy_from(other.bodies)
  @kept.copy_from(other.kept)
}

// Has each team sense its scenes and think, and works out the moves that its orders lead to.
pub fn Group.consult(
  self,
  side: Side,
  scenes: [Scene],
  edit squads: Squads,
  edit moves: [Moves],
  edit rows: [Row],
  edit masks: [Lanes],
) {
  var reaches = [[u32(0); team_size]; lane_count]
  for batch in @batches {
    for team in batch.wirings {
      kept = squads.kept[team.first_kept..][..team.kept.size]
      reaches[team.seat] =
        team.sense(side, scenes[team.seat], squads.bodies[team.seat], kept, edit rows)
    }

    batch.plan.carry_out(edit rows, edit masks)
    for team in batch.wirings {
      edit kept = squads.kept[team.first_kept..][..team.kept.size]
      team.act(
        side,
        scenes[team.seat],
        reaches[team.seat],
        rows,
        edit squads.bodies[team.seat],
        edit kept,
        edit moves[team.seat],
      )
    }
  }
}

// Fills in a team's inputs. Returns the lanes where each player has the ball at its kicker.
simd fn Wiring.sense(
  self,
  side: Side,
  scene: Scene,
  bodies: [Body; team_size],
  kept: [Row],
  edit rows: [Row],
) -> [Lanes; team_size] {
  require kept.size == @kept.size, rows.size == slot_count

  for i, cell in @kept { rows[cell.before] = kept[i] }

  forward: i16 = if side == :home { 1 } else { -1 }
  attack: i16 = side.attack
  var reaches = [u32(0); team_size]
  for member, body in bodies {
    player = side.player(member + 1)
    at = scene.robots[player]
    slots = @feelings[member]
    reached = body.reaches(at, scene.ball)
    reaches[member] = reached
    rows[slots[Int(Cell.x)]] = per_lane(k => at.x[k] / cm * forward)
    rows[slots[Int(Cell.y)]] = per_lane(k => at.y[k] / cm * forward)
    rows[slots[Int(Cell.heading)]] = per_lane(k => (body.heading[k] -% attack) & 255)
    rows[slots[Int(Cell.camera)]] = per_lane(k => bearing(body.camera[k] -% body.heading[k]))
    rows[slots[Int(Cell.recharge)]] = per_lane(k => i16(body.recharge[k]))
    rows[slots[Int(Cell.has_ball)]] = per_lane(k => if has_lane(reached, k) { i16(1) } else { 0 })
    rows[slots[Int(Cell.bumping)]] = per_lane(k => (scene.bumps[k] >> player) & 1)
    rows[slots[Int(Cell.whistle)]] =
      per_lane(k => if scene.rulings[k] == kickoff { i16(1) } else { 0 })
  }

  for sight in @sights {
    target = place_of(sight.thing, side, scene)
    cells = bodies[sight.member].sighting(side.player(sight.member + 1), scene.robots, target)
    for i in 0..3 { rows[sight.cells[i]] = cells[i] }
  }

  reaches
}

inline fn place_of(thing: Int, side: Side, scene: Scene) -> Vectors<BallPlace> {
  if thing == 0 { return scene.ball }
  if thing == 1 {
    x: BallPlace = if side == :home { goal_line } else { -goal_line }
    return Vectors { x: [x; lane_count], y: [0; lane_count] }
  }

  at = scene.robots[(side.player(1) + thing - 2) % (2 * team_size)]
  Vectors { x: per_lane(k => BallPlace(at.x[k])), y: per_lane(k => BallPlace(at.y[k])) }
}

// Reads a team's results. Where play has stopped, the next tick is a kickoff, with no orders.
simd fn Wiring.act(
  self,
  side: Side,
  scene: Scene,
  reaches: [Lanes; team_size],
  rows: [Row],
  edit bodies: [Body; team_size],
  edit kept: [Row],
  edit moves: Moves,
) {
  require kept.size == @kept.size, rows.size == slot_count

  for i, cell in @kept { kept[i] = rows[cell.after] }

  stopped = lanes_where(k => scene.rulings[k] >= stuck)
  a = @obey(0, stopped, reaches, side, rows, edit bodies, edit moves)
  b = @obey(1, stopped, reaches, side, rows, edit bodies, edit moves)
  c = @obey(2, stopped, reaches, side, rows, edit bodies, edit moves)
  moves.kicks.x = per_lane(k => Impulse(a.x[k] + b.x[k] + c.x[k]))
  moves.kicks.y = per_lane(k => Impulse(a.y[k] + b.y[k] + c.y[k]))
}

inline fn Wiring.obey(
  self,
  member: Member,
  stopped: Lanes,
  reaches: [Lanes; team_size],
  side: Side,
  rows: [Row],
  edit bodies: [Body; team_size],
  edit moves: Moves,
) -> Vectors<Speed> {
  [drive, turn, look, kick] = @orders[member]
  edit body = bodies[member]
  fired = body.work_kicker(rows[kick], allowed: ~stopped)
  impulse = body.impulse(rows[kick], hits: fired & reaches[member])
  moves.strides[member] = body.drive(rows[drive], rows[turn], rows[look])
  body.line_up(stopped, side.attack)
  impulse
}
