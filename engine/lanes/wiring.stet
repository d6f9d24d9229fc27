// Takes what a team senses into the workspace, and its orders out again.

import ../geometry { Vector, cm }
import ../machine { Variable, order_count }
import ../pitch { Side, goal_line, has_room_for_ball, player_count, team_size }
import ../program { Cell, cell_count, first_variable }
import ../robot { Robot, kick_of }
import ../senses { goal_of, sight_of }
import ./arithmetic { bearing }
import ./bodies { Body, Part, orders_of }
import ./mind { Mind }
import ./plan { Slot, slot_count, spare_slot }
import ./rolling { BallPlace, Speed, center_in, has_room }
import ./rows { Lane, Lanes, Row, Vectors, has_lane, lane_count, lanes_where, per_lane }
import ./shoving { Spots, place_in }
import ./squad {
  Call, Effect, Knowledge, Mate, Member, Squad, calls_in, effect_of, knowledge_of, senses_of,
}
import ./tables { Impulse, Moves, Scene, TableView, Travel, kickoff, stuck }

// The cells from `x` to `whistle`, which don't need the camera.
type Feeling = Int where 2 <= it < 10

// What a camera can see, in the order of the cells: the ball, the goal, teammates and rivals.
type Thing = Int where 0 <= it < 2 + player_count

pub type Input =
  | feeling(Member, Feeling)
  | sight(Member, Thing, Part)
  | call(Member)
  | variable(Member, Size)

// A player's own inputs are for it alone, and its call is for its teammates.
pub fn Input.is_for(self, member: Member) -> Bool {
  match self {
    :feeling(owner, _) | :sight(owner, _, _) | :variable(owner, _) => owner == member
    :call(speaker) => speaker != member
  }
}

// Returns an input's value, from the knowledge of a player that it's for.
pub spec fn Input.value(self, known: Knowledge) -> i16 {
  match self {
    :feeling(_, cell) => known.senses.cell(cell)
    :sight(_, thing, part) => known.senses.cell(Int(Cell.ball_seen) + 3 * thing + part)
    :call(speaker) => known.senses.cell(Int(Cell.heard1) + speaker)
    :variable(_, i) => known.memory.get(i) else 0
  }
}

// Where one player's results are: its orders from `drive` to `say`, and the variables that it
// keeps.
pub data Outlet {
  orders: [Slot; order_count],
  variables: List<Variable> = [],
  kept: List<Slot> = [],
} where variables.size == kept.size

// A team's inputs are in a row of slots, from `first` on.
pub type Wiring {
  pub readonly first: Size,
  pub readonly inputs: List<Input>,
  pub readonly outlets: [Outlet; team_size],
}
  claim @first + @inputs.size <= slot_count
  claim every input in @inputs { input.is_in(@outlets) }

spec fn Input.is_in(self, outlets: [Outlet; team_size]) -> Bool {
  if self is :variable(owner, i) { i < outlets[owner].kept.size } else { true }
}

pub fn Wiring.end(self) -> Int { @first + @inputs.size }

// `slots` are by node. Returns none unless the formula's inputs are in the slots from `first` on,
// and are all things that a player can know.
pub fn Wiring.of(mind: Mind, slots: [Slot], first: Size) -> Wiring? {
  proved require slots.size == mind.formula.nodes.size
  claim if result is some(wiring) { wiring.first == first }

  if first > slot_count { return none }
  results = mind.formula.results.map(result => slots[result])
  outlets = [outlet_of(0, mind, results), outlet_of(1, mind, results), outlet_of(2, mind, results)]
  var inputs = List<Input>()
  for i, node in mind.formula.nodes {
    if node.op != :input { continue }
    if slots[i] != first + inputs.size { return none }
    inputs.push(try input_of(node.number, outlets))
  }

  Wiring { first, inputs, outlets }
}

fn outlet_of(member: Member, mind: Mind, results: [Slot]) -> Outlet {
  proved require results.size == mind.formula.results.size

  var orders = [spare_slot; order_count], variables = List<Variable>(), kept = List<Slot>()
  orders.copy_from(results[member * order_count..][..order_count])
  for i, (owner, variable) in mind.kept {
    if owner != member { continue }
    variables.push(variable)
    kept.push(results[team_size * order_count + i])
  }

  Outlet { orders, variables, kept }
}

// `number` is an input node's.
fn input_of(number: i16, outlets: [Outlet; team_size]) -> Input? {
  claim if result is some(input) { input.is_in(outlets) }

  member = try Member.of(number / cell_count)
  cell = number % cell_count
  if Feeling.of(cell) is some(feeling) { return :feeling(member, feeling) }
  if Int(Cell.ball_seen) <= cell < Int(Cell.heard1) {
    offset = cell - Int(Cell.ball_seen)
    return :sight(member, offset / 3, offset % 3)
  }

  if cell == Int(Cell.say) { return :call(member) }
  :variable(
    member,
    try outlets[member].variables.find_where(variable => first_variable + variable == cell),
  )
}

// Returns the team as it is at the first kickoff.
pub fn Wiring.squad(self, side: Side) -> Squad {
  claim @fits(result)

  [
    Mate.new(side, @outlets[0].variables),
    Mate.new(side, @outlets[1].variables),
    Mate.new(side, @outlets[2].variables),
  ]
}

pub spec fn Wiring.fits(self, squad: Squad) -> Bool {
  every member: Member { squad[member].kept.size == @outlets[member].kept.size }
}

// Says that a row has an input's value in every lane, as each player that it's for knows it.
pub spec fn Input.is_held_by(self, row: Row, side: Side, squad: Squad, scene: Scene) -> Bool {
  opaque

  has_room(scene.ball) and every k: Lane, member: Member {
    if @is_for(member) {
      row[k] == @value(knowledge_of(member, side, squad, k, scene.table(k)))
    }
  }
}

pub spec fn Wiring.is_fed(self, rows: [Row], side: Side, squad: Squad, scene: Scene) -> Bool {
  @end() <= rows.size
    and every i in 0..@inputs.size { @inputs[i].is_held_by(rows[@first + i], side, squad, scene) }
}

// For each player, the lanes where it has the ball at its kicker.
pub type Reaches = [Lanes; team_size]

pub spec fn are_reaches(reaches: Reaches, side: Side, squad: Squad, scene: Scene) -> Bool {
  opaque

  every member: Member {
    is_reach(reaches[member], squad[member].body, scene.robots[side.player(member + 1)], scene)
  }
}

spec fn is_reach(reach: Lanes, body: Body, at: Spots, scene: Scene) -> Bool {
  every k: Lane {
    has_lane(reach, k) == body.robot(k, at).can_reach(center_in(k, scene.ball))
  }
}

// Fills in a team's inputs.
pub simd fn Wiring.sense(
  self,
  side: Side,
  scene: Scene,
  squad: Squad,
  edit rows: [Row],
) -> Reaches {
  require rows.size == slot_count

  proved require @fits(squad), has_room(scene.ball)
  claim @is_fed(rows, side, squad, scene) and are_reaches(result, side, squad, scene)
  claim every slot in 0..@first { rows[slot] == (old rows)[slot] }

  var reaches: Reaches = [0; team_size]
  for member, mate in squad {
    invariant every done in 0..member {
      is_reach(reaches[done], squad[done].body, scene.robots[side.player(done + 1)], scene)
    }

    reaches[member] = mate.body.reaches(scene.robots[side.player(member + 1)], scene.ball)
  }

  // The cells of one sighting come together, so they share the work.
  var latest: (Member, Thing)? = none, cells = [[i16(0); lane_count]; 3]
  for i, input in @inputs {
    invariant every done in 0..i {
      @inputs[done].is_held_by(rows[@first + done], side, squad, scene)
    }

    invariant if latest is some((member, thing)) {
      is_sighting(cells, member, thing, side, squad, scene)
    }

    row = match input {
      :feeling(member, cell) => feel(member, cell, side, squad, scene, reaches[member])
      :sight(member, thing, part) => {
        if latest != (member, thing) {
          cells = look(member, thing, side, squad, scene)
          latest = (member, thing)
        }

        cells[part]
      }
      :call(speaker) => listen(speaker, side, squad, scene)
      :variable(member, kept) => squad[member].kept[kept]
    }

    prove input.is_held_by(row, side, squad, scene)
    rows[@first + i] = row
  }

  reaches
}

inline fn feel(
  member: Member,
  cell: Feeling,
  side: Side,
  squad: Squad,
  scene: Scene,
  reach: Lanes,
) -> Row {
  proved require has_room(scene.ball),
    is_reach(reach, squad[member].body, scene.robots[side.player(member + 1)], scene)
  claim Input.feeling(member, cell).is_held_by(result, side, squad, scene)

  player = side.player(member + 1)
  body = squad[member].body
  at = scene.robots[player]
  forward: i16 = if side == :home { 1 } else { -1 }
  attack: i16 = side.attack
  row = match Cell.all[cell] {
    :x => per_lane(k => at.x[k] / cm * forward)
    :y => per_lane(k => at.y[k] / cm * forward)
    :heading => per_lane(k => (body.heading[k] -% attack) & 255)
    :camera => per_lane(k => bearing(body.camera[k] -% body.heading[k]))
    :recharge => per_lane(k => i16(body.recharge[k]))
    :has_ball => per_lane(k => if has_lane(reach, k) { i16(1) } else { 0 })
    :bumping => per_lane(k => (scene.bumps[k] >> player) & 1)
    else => per_lane(k => if scene.rulings[k] == kickoff { i16(1) } else { 0 })
  }

  prove every k: Lane {
    row[k] == senses_of(member, side, squad, k, scene.table(k)).cell(cell)
  } by {
    senses_in_lane(member, side, squad, k, scene)
    cases cell
  }

  row
}

inline fn listen(speaker: Member, side: Side, squad: Squad, scene: Scene) -> Row {
  proved require has_room(scene.ball)
  claim Input.call(speaker).is_held_by(result, side, squad, scene)

  row = per_lane(k => i16(squad[speaker].call[k]))

  row
}

spec fn is_sighting(
  cells: [Row; 3],
  member: Member,
  thing: Thing,
  side: Side,
  squad: Squad,
  scene: Scene,
) -> Bool {
  every part: Part {
    Input.sight(member, thing, part).is_held_by(cells[part], side, squad, scene)
  }
}

inline fn look(member: Member, thing: Thing, side: Side, squad: Squad, scene: Scene) -> [Row; 3] {
  proved require has_room(scene.ball)
  claim is_sighting(result, member, thing, side, squad, scene)

  target = place_of(thing, side, scene)
  cells = squad[member].body.sighting(side.player(member + 1), scene.robots, target)
  prove every k: Lane, part: Part {
    cells[part][k] == senses_of(member, side, squad, k, scene.table(k))
      .cell(Int(Cell.ball_seen) + 3 * thing + part)
  } by {
    sight_in_lane(member, thing, side, squad, k, scene)
  }

  cells
}

spec fn place_in_lane(k: Lane, thing: Thing, side: Side, scene: Scene) -> Vector {
  if thing == 0 { return center_in(k, scene.ball) }
  if thing == 1 { return goal_of(side) }

  place_in(
    k,
    scene.robots[if thing < 5 { side.player(thing - 1) } else { side.other().player(thing - 4) }],
  )
}

inline fn place_of(thing: Thing, side: Side, scene: Scene) -> Vectors<BallPlace> {
  claim every k: Lane { center_in(k, result) == place_in_lane(k, thing, side, scene) }

  if thing == 0 { return scene.ball }
  if thing == 1 {
    x: BallPlace = if side == :home { goal_line } else { -goal_line }
    return Vectors { x: [x; lane_count], y: [0; lane_count] }
  }

  at = scene.robots[(side.player(1) + thing - 2) % player_count]
  Vectors { x: per_lane(k => BallPlace(at.x[k])), y: per_lane(k => BallPlace(at.y[k])) }
}

proof fn senses_in_lane(member: Member, side: Side, squad: Squad, k: Lane, scene: Scene) {
  require has_room_for_ball(center_in(k, scene.ball))

  spec player = side.player(member + 1)
  spec plain = senses.sense(
    player,
    squad[member].body.among(k, scene.robots),
    center_in(k, scene.ball),
    calls_in(k, squad),
    scene.rulings[k] == kickoff,
  )
  claim senses_of(member, side, squad, k, scene.table(k))
    == senses.Senses { ..plain, is_bumping: (scene.bumps[k] >> player) & 1 == 1 }
}

proof fn sight_in_lane(
  member: Member,
  thing: Thing,
  side: Side,
  squad: Squad,
  k: Lane,
  scene: Scene,
) {
  require has_room_for_ball(center_in(k, scene.ball))

  spec player = side.player(member + 1)
  spec sensed = senses_of(member, side, squad, k, scene.table(k))
  spec robots = squad[member].body.among(k, scene.robots)
  claim sensed.thing(thing) == sight_of(player, robots, place_in_lane(k, thing, side, scene))

  senses_in_lane(member, side, squad, k, scene)
  if thing >= 2 {
    other = if thing < 5 { side.player(thing - 1) } else { side.other().player(thing - 4) }
    prove sensed.thing(thing) == sensed.sighting_of(other, player)
    prove robots[other].at == place_in_lane(k, thing, side, scene)
  }
}

// What a program leaves in its cells from `drive` to `say`, and in the variables that it keeps.
pub spec data Decision { orders: [i16; order_count], memory: List<i16> }

pub spec fn Outlet.decision(self, rows: [i16]) -> Decision {
  require rows.size == slot_count

  [drive, turn, look, kick, say] = @orders
  Decision {
    orders: [rows[drive], rows[turn], rows[look], rows[kick], rows[say]],
    memory: @kept.map(slot => rows[slot]),
  }
}

pub spec fn Decision.effect(
  self,
  before: Mate,
  member: Member,
  side: Side,
  k: Lane,
  table: TableView,
) -> Effect {
  orders = orders_of(@orders[0], @orders[1], @orders[2], @orders[3])
  effect_of(orders, before.body.robot(k, Spots {}), member, side, table)
}

// Says that a player is left in one lane as a decision has it.
spec fn Decision.leaves(self, mate: Mate, k: Lane, effect: Effect) -> Bool {
  say = @orders[4]
  mate.call[k] == (if say < 0 { -1 } else { say % 256 })
    and mate.kept.map(row => row[k]) == @memory
    and mate.body.robot(k, Spots {}) == effect.pose
}

// Says that a team has carried out these decisions in one match, and done nothing else there.
pub spec fn carries_out(
  a: Decision,
  b: Decision,
  c: Decision,
  side: Side,
  table: TableView,
  k: Lane,
  before: Squad,
  after: Squad,
  moves: tables.Move,
) -> Bool {
  opaque

  first = a.effect(before[0], 0, side, k, table)
  second = b.effect(before[1], 1, side, k, table)
  third = c.effect(before[2], 2, side, k, table)
  a.leaves(after[0], k, first)
    and b.leaves(after[1], k, second)
    and c.leaves(after[2], k, third)
    and moves.travels == [first.travel, second.travel, third.travel]
    and moves.kicks.x == first.kick.x + second.kick.x + third.kick.x
    and moves.kicks.y == first.kick.y + second.kick.y + third.kick.y
}

pub spec fn Outlet.decision_in(self, k: Lane, rows: [Row]) -> Decision {
  require rows.size == slot_count

  @decision(rows.map(row => row[k]))
}

// Reads a team's results, and works out its moves.
pub simd fn Wiring.act(
  self,
  side: Side,
  scene: Scene,
  reaches: Reaches,
  rows: [Row],
  edit squad: Squad,
  edit moves: Moves,
) {
  require rows.size == slot_count

  proved require @fits(squad), are_reaches(reaches, side, squad, scene)
  claim @fits(squad)
  claim every k: Lane {
    carries_out(
      @outlets[0].decision_in(k, rows),
      @outlets[1].decision_in(k, rows),
      @outlets[2].decision_in(k, rows),
      side,
      scene.table(k),
      k,
      old squad,
      squad,
      moves.in_lane(k),
    )
  }

  a = @outlets[0].obey(0, side, scene, reaches[0], rows, edit squad[0], edit moves.travels[0])
  b = @outlets[1].obey(1, side, scene, reaches[1], rows, edit squad[1], edit moves.travels[1])
  c = @outlets[2].obey(2, side, scene, reaches[2], rows, edit squad[2], edit moves.travels[2])
  moves.kicks.x = per_lane(k => Impulse(a.x[k] + b.x[k] + c.x[k]))
  moves.kicks.y = per_lane(k => Impulse(a.y[k] + b.y[k] + c.y[k]))
}

// Returns the player's kick.
inline fn Outlet.obey(
  self,
  member: Member,
  side: Side,
  scene: Scene,
  reach: Lanes,
  rows: [Row],
  edit mate: Mate,
  edit travel: Vectors<Travel>,
) -> Vectors<Speed> {
  require rows.size == slot_count

  proved require mate.kept.size == @kept.size,
    is_reach(reach, mate.body, scene.robots[side.player(member + 1)], scene)
  claim mate.kept.size == @kept.size
  claim every k: Lane {
    decision = @decision_in(k, rows)
    effect = decision.effect(old mate, member, side, k, scene.table(k))
    decision.leaves(mate, k, effect)
      and effect.travel == Vector { x: travel.x[k], y: travel.y[k] }
      and effect.kick == Vector { x: result.x[k], y: result.y[k] }
  }

  [drive, turn, look, kick, say] = @orders
  for i, slot in @kept {
    invariant every done in 0..i { mate.kept[done] == rows[@kept[done]] }

    mate.kept[i] = rows[slot]
  }

  prove every k: Lane { mate.kept.map(row => row[k]) == @decision_in(k, rows).memory }
  mate.call = per_lane(k => if rows[say][k] < 0 { Call(-1) } else { Call(rows[say][k] & 255) })
  move(
    edit mate.body,
    edit travel,
    rows[drive],
    rows[turn],
    rows[look],
    rows[kick],
    member,
    side,
    scene,
    reach,
  )
}

inline fn move(
  edit body: Body,
  edit travel: Vectors<Travel>,
  drive: Row,
  turn: Row,
  look: Row,
  kick: Row,
  member: Member,
  side: Side,
  scene: Scene,
  reach: Lanes,
) -> Vectors<Speed> {
  proved require is_reach(reach, body, scene.robots[side.player(member + 1)], scene)
  claim every k: Lane {
    effect_of(
      orders_of(drive[k], turn[k], look[k], kick[k]),
      (old body).robot(k, Spots {}),
      member,
      side,
      scene.table(k),
    )
      == Effect {
        pose: body.robot(k, Spots {}),
        travel: Vector { x: travel.x[k], y: travel.y[k] },
        kick: Vector { x: result.x[k], y: result.y[k] },
      }
  }

  stopped = lanes_where(k => scene.rulings[k] >= stuck)
  prove every k: Lane { has_lane(~stopped, k) != scene.table(k).ruling.stops_play() }
  fired = body.work_kicker(kick, allowed: ~stopped)
  impulse = body.impulse(kick, hits: fired & reach)
  prove every k: Lane {
    at = scene.robots[side.player(member + 1)]
    Vector { x: impulse.x[k], y: impulse.y[k] } == kick_of(
      (old body).robot(k, at),
      has_lane(fired, k),
      orders_of(drive[k], turn[k], look[k], kick[k]),
      center_in(k, scene.ball),
    )
  }

  prove every k: Lane {
    Robot { ..(old body).robot(k, Spots {}), at: scene.table(k).robots[side.player(member + 1)] }
      == (old body).robot(k, scene.robots[side.player(member + 1)])
  }

  travel = body.drive(drive, turn, look)
  body.line_up(stopped, side.attack)
  impulse
}
