// Up to 32 teams. Each plays a match in every lane, so all of a row's lanes run the same programs.

import ../pitch { Side, has_room_for_ball, team_size }
import ./mind { Mind }
import ./plan { Plan, lane_of, slot_count, spare_slot }
import ./planner
import ./privacy { decide, decides_alone, is_private, is_sealed }
import ./rolling { has_room }
import ./rows { Lane, Lanes, Row, lane_count }
import ./squad { Member, Squad, knowledge_of }
import ./tables { Move, Moves, Scene, TableView }
import ./wiring { Reaches, Wiring, are_reaches, carries_out }

// The teams in some seats, which share a plan. More of them make its runs longer, but take more of
// the cache.
data Batch { plan: Plan, first: Size, end: Size }

const batch_nodes = 4000

// The wirings are by seat, and each seat is in exactly one batch.
pub type Group { wirings: List<Wiring> = [], batches: List<Batch> = [] }
  claim @wirings.size <= lane_count
  claim every batch in @batches { batch.is_sound(@wirings) }
  claim every j in 0..@batches.size {
    every i in 0..j { @batches[i].end <= @batches[j].first }
  }
  claim every seat in 0..@wirings.size {
    any batch in @batches { batch.first <= seat < batch.end }
  }

spec fn Batch.is_sound(self, wirings: [Wiring]) -> Bool {
  @first <= @end <= wirings.size and every seat in @first..@end {
    is_sealed(@plan, wirings[seat])
      and every earlier in @first..seat { wirings[earlier].end() <= wirings[seat].first }
  }
}

pub fn Group.size(self) -> Size { @wirings.size }

// A team's seat is its position in `minds`. Returns none if one of them can't be planned.
pub fn Group.of(minds: [read Mind]) -> Group? {
  require minds.size <= lane_count

  claim terminates
  claim if result is some(group) { group.size() == minds.size }

  var group = Group {}
  while group.size() < minds.size {
    decreases minds.size - group.size()

    first = group.size()
    var size = batch_size(minds[first..])
    while not group.add_batch(minds[first..first + size]) {
      decreases size

      if size == 1 { return none }
      size /= 2
    }
  }

  group
}

fn batch_size(minds: [read Mind]) -> Size {
  require minds.size > 0

  claim 1 <= result <= minds.size

  var size = 1, nodes = minds[0].formula.nodes.size
  while size < minds.size and nodes + minds[size].formula.nodes.size <= batch_nodes {
    nodes += minds[size].formula.nodes.size
    size += 1
  }

  size
}

// Returns false if the workspace is too small, or the plan isn't private.
fn Group.add_batch(edit self, minds: [read Mind]) -> Bool {
  proved require @size() + minds.size <= lane_count
  claim @size() == (old self).size() + if result { minds.size } else { 0 }

  (plan, slots) = planner.plan(minds.map(mind => mind.formula)) else return false
  var wirings = List<Wiring>(), first = Int(spare_slot) + 1
  for i, mind in minds {
    invariant wirings.size == i and first >= 0 and every wiring in wirings { wiring.end() <= first }
    invariant every b in 0..i {
      every a in 0..b { wirings[a].end() <= wirings[b].first }
    }

    wiring = Wiring.of(mind, slots[i], first) else return false
    first = wiring.end()
    wirings.push(wiring)
  }

  if not is_private(plan, wirings) { return false }

  batch = Batch { plan, first: @wirings.size, end: @wirings.size + wirings.size }
  spec added = batch
  @batches.push(batch)
  @wirings.append(wirings)
  prove added.is_sound(@wirings)

  true
}

pub spec fn Group.fits(self, squads: [Squad]) -> Bool {
  squads.size == @wirings.size
    and every seat in 0..squads.size { @wirings[seat].fits(squads[seat]) }
}

// Returns the teams as they are at the first kickoff.
pub fn Group.squads(self, side: Side) -> List<Squad> {
  claim @fits(result)

  @wirings.map(wiring => wiring.squad(side))
}

// The rule for what a player learns, over one tick of the match that a team plays in lane k. Each
// player decides from its own knowledge alone, and that settles all that it remembers, says and
// does.
spec fn plays(
  plan: Plan,
  wiring: Wiring,
  side: Side,
  table: TableView,
  k: Lane,
  before: Squad,
  after: Squad,
  move: Move,
) -> Bool {
  opaque

  has_room_for_ball(table.ball)
    and carries_out(
      decide(plan, wiring, 0, knowledge_of(0, side, before, k, table)),
      decide(plan, wiring, 1, knowledge_of(1, side, before, k, table)),
      decide(plan, wiring, 2, knowledge_of(2, side, before, k, table)),
      side,
      table,
      k,
      before,
      after,
      move,
    )
}

// Says that of the team in one seat.
pub spec fn Group.plays(
  self,
  seat: Int,
  side: Side,
  table: TableView,
  k: Lane,
  before: Squad,
  after: Squad,
  move: Move,
) -> Bool {
  every batch in @batches {
    if batch.first <= seat < batch.end {
      plays(batch.plan, @wirings[seat], side, table, k, before, after, move)
    }
  }
}

spec fn plays_all(
  plan: Plan,
  wiring: Wiring,
  side: Side,
  scene: Scene,
  before: Squad,
  after: Squad,
  moves: Moves,
) -> Bool {
  opaque

  every k: Lane {
    plays(plan, wiring, side, scene.table(k), k, before, after, moves.in_lane(k))
  }
}

// Has each team sense its scenes and think, and works out the moves that its orders lead to.
pub fn Group.consult(
  self,
  side: Side,
  scenes: [Scene],
  edit squads: [Squad],
  edit moves: [Moves],
  edit rows: [Row],
  edit masks: [Lanes],
) {
  proved require @fits(squads), scenes.size == lane_count, moves.size == lane_count
  proved require rows.size == slot_count, masks.size == slot_count
  proved require every scene in scenes { has_room(scene.ball) }
  claim @fits(squads)
  claim every seat in 0..squads.size {
    every k: Lane {
      @plays(
        seat,
        side,
        scenes[seat].table(k),
        k,
        (old squads)[seat],
        squads[seat],
        moves[seat].in_lane(k),
      )
    }
  }

  spec var done = 0
  for i, batch in @batches {
    invariant @fits(squads) and done == if i == 0 { 0 } else { @batches[i - 1].end }
    invariant every seat in done..squads.size { squads[seat] == (old squads)[seat] }
    invariant every j in 0..i {
      every seat in @batches[j].first..@batches[j].end {
        seat < done
          and plays_all(
            @batches[j].plan,
            @wirings[seat],
            side,
            scenes[seat],
            (old squads)[seat],
            squads[seat],
            moves[seat],
          )
      }
    }

    @consult_batch(batch, side, scenes, edit squads, edit moves, edit rows, edit masks)
    spec done = batch.end
  }
}

fn Group.consult_batch(
  self,
  batch: Batch,
  side: Side,
  scenes: [Scene],
  edit squads: [Squad],
  edit moves: [Moves],
  edit rows: [Row],
  edit masks: [Lanes],
) {
  proved require batch.is_sound(@wirings), @fits(squads)
  proved require scenes.size == lane_count, moves.size == lane_count
  proved require rows.size == slot_count, masks.size == slot_count
  proved require every scene in scenes { has_room(scene.ball) }
  claim @fits(squads)
  claim every seat in 0..squads.size {
    if batch.first <= seat < batch.end {
      plays_all(
        batch.plan,
        @wirings[seat],
        side,
        scenes[seat],
        (old squads)[seat],
        squads[seat],
        moves[seat],
      )
    } else {
      squads[seat] == (old squads)[seat] and moves[seat] == (old moves)[seat]
    }
  }

  var reaches: [Reaches; lane_count] = [[0; team_size]; lane_count]
  for seat in batch.first..batch.end {
    invariant every done in batch.first..seat {
      @wirings[done].is_fed(rows, side, squads[done], scenes[done])
        and are_reaches(reaches[done], side, squads[done], scenes[done])
    }

    reaches[seat] = @wirings[seat].sense(side, scenes[seat], squads[seat], edit rows)
  }

  spec (fed, stale) = (rows, masks)
  batch.plan.carry_out(edit rows, edit masks)
  for seat in batch.first..batch.end {
    invariant every other in 0..squads.size {
      if batch.first <= other < seat {
        plays_all(
          batch.plan,
          @wirings[other],
          side,
          scenes[other],
          (old squads)[other],
          squads[other],
          moves[other],
        )
      } else {
        squads[other] == (old squads)[other] and moves[other] == (old moves)[other]
      }
    }

    spec before = squads[seat]
    @wirings[seat].act(side, scenes[seat], reaches[seat], rows, edit squads[seat], edit moves[seat])
    prove every k: Lane {
      plays(
        batch.plan,
        @wirings[seat],
        side,
        scenes[seat].table(k),
        k,
        before,
        squads[seat],
        moves[seat].in_lane(k),
      )
    } by {
      reads_decisions(
        batch.plan,
        @wirings[seat],
        side,
        scenes[seat],
        k,
        before,
        fed,
        stale,
        rows,
        masks,
      )
    }
  }
}

// After a plan, each player's results are what it would decide alone. `fed` and `stale` are the
// workspace before the plan, and `rows` and `masks` after it.
proof fn reads_decisions(
  plan: Plan,
  wiring: Wiring,
  side: Side,
  scene: Scene,
  k: Lane,
  squad: Squad,
  fed: [Row],
  stale: [Lanes],
  rows: [Row],
  masks: [Lanes],
) {
  require fed.size == slot_count,
    stale.size == slot_count,
    rows.size == slot_count,
    masks.size == slot_count
  require has_room(scene.ball), is_sealed(plan, wiring), wiring.is_fed(fed, side, squad, scene)
  require lane_of(k, rows, masks) == lane_of(k, fed, stale).after(plan)

  spec table = scene.table(k)
  claim every member: Member {
    wiring.outlets[member].decision_in(k, rows)
      == decide(plan, wiring, member, knowledge_of(member, side, squad, k, table))
  } by {
    known = knowledge_of(member, side, squad, k, table)
    decides_alone(plan, wiring, member, known, lane_of(k, fed, stale))
  }
}
